// A reader searches for "jaguar", and then points out which kind they meant.

import more_like_these { Collection, Feedback, build_query, recommend }

const articles: List<(Text, Text)> = [
  ("Night hunter", "the jaguar is a big cat and hunts prey in the rainforest"),
  ("River cats", "the jaguar is a cat at home in the river and finds prey there"),
  ("Leopards", "the leopard is a big spotted cat and hunts in the savanna"),
  ("Canopy", "the rainforest canopy is a shelter for birds and monkeys"),
  ("Road test", "the new jaguar is a fast car and the engine is quiet"),
  ("Used coupes", "a used jaguar is a cheap car until the engine fails"),
  ("Engine care", "change the oil in a car and the engine will last"),
  ("Sourdough", "the dough rises in a warm kitchen and is baked hot"),
  ("Tides", "the moon pulls the sea in and out twice a day"),
  ("Chess", "a rook is strongest in the open"),
]

// The package takes term counts, so how text is split into terms is up to its caller.
fn count_words(text: Str) -> Map<Text, Int> {
  var counts = Map<Text, Int>()
  for word in text.words() { counts.increment(word) }
  counts
}

fn show(title: Str, collection: Collection, feedback: Feedback) {
  query = build_query(collection, feedback).map(each => "{each.term} {each.weight.to_fixed(2)}")
  Console.print("{title}\n  query: {query.join(", ")}")
  for item in recommend(collection, feedback, limit: 3) {
    reasons = item.reasons.map(reason => "{reason.term} {reason.contribution.to_fixed(2)}")
    Console.print("  {item.score.to_fixed(2)} {item.id} ({reasons.join(", ")})")
  }
}

fn main() {
  var collection = Collection.new()
  for (title, text) in articles { collection.add(title, count_words(text)) }

  var feedback = Feedback.new(["jaguar"])
  show("Searching for jaguar", collection, feedback)

  feedback.mark("Night hunter", :liked)
  feedback.mark("Road test", :disliked)
  show("After liking Night hunter and disliking Road test", collection, feedback)

  feedback.withdraw("Night hunter")
  feedback.withdraw("Road test")
  show("After withdrawing both marks", collection, feedback)
}
