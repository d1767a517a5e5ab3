import more_like_these { Collection, Feedback, Options, build_query, recommend, recommend_folded }
import random
import ../src/helpers { collection_of, feedback_of }
import ./answers { show_reasons }

test "reasons that tie go in the query's order, and not in the order that the item gave them" {
  collection = collection_of(["first: zebra mole ant", "second: ant mole zebra newt"])
  feedback = feedback_of("zebra mole ant")
  items = recommend(collection, feedback)
  expect items.map(show_reasons) == [
    "first 1.732: ant 0.577, mole 0.577, zebra 0.577",
    "second 1.500: ant 0.500, mole 0.500, zebra 0.500",
  ]

  groups = recommend_folded(collection, feedback, threshold: 0.7)
  expect groups.map(group => group.item) == [items[0]]
  expect groups[0].copies.map(folded => (folded.item, folded.likeness)) == [(items[1], 0.75)]
}

// Every count is 1, so an item's terms all weigh the same, and many of its reasons tie.
test "reasons go in the query's order, whether the query or the item is the longer" (seed: u32) {
  var rng = random.new(seed), collection = Collection.new()
  for n in 0..20 {
    terms = List.filled_by(rng.below(60), _ => "{rng.below(60)}")
    collection.add("{n}", Map.of(terms, term => (term, 1)))
  }

  var feedback = Feedback.new(List.filled_by(rng.below(60), _ => "{rng.below(70)}"))
  for n in 0..rng.below(3) {
    feedback.mark("{n}", if n == 0 { :disliked } else { :liked })
  }

  options = Options { max_added_terms: rng.below(30), max_avoided_terms: rng.below(30) }
  query = build_query(collection, feedback, options)
  for item in recommend(collection, feedback, 20, options) {
    expected = query.filter(found => collection.has_term(item.id, found.term))
    expect item.reasons.map(reason => reason.term) == expected.map(found => found.term)
  }
}
