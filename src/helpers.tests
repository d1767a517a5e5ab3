import ./collection { Collection }
import ./feedback { Feedback }

pub fn counts_of(words: Str) -> Map<Text, Int> {
  var counts = Map<Text, Int>()
  for word in words.words() { counts.increment(word) }
  counts
}

// Makes a collection from lines such as "a: cat cat dog".
pub fn collection_of(lines: [Str]) -> Collection {
  var collection = Collection.new()
  for line in lines {
    (id, words) = line.cut(':')
    collection.add(id, counts_of(words else ""))
  }

  collection
}

// Makes feedback from words such as "cat +a -b", which starts from "cat", likes a and dislikes b.
pub fn feedback_of(words: Str) -> Feedback {
  var feedback = Feedback.new()
  for word in words.words() {
    if word.strip_prefix("+") is some(id) {
      feedback.mark(id, :liked)
    } else if word.strip_prefix("-") is some(id) {
      feedback.mark(id, :disliked)
    } else {
      feedback.starting_query.push(word)
    }
  }

  feedback
}

// The items of README's first example.
pub fn five_items() -> Collection {
  collection_of([
    "hunt: jaguar cat cat prey",
    "cubs: jaguar cat",
    "owl: bird prey",
    "coupe: jaguar car car",
    "dealer: jaguar car",
  ])
}

// "jaguar" is in both kinds of item, "the" is in all of them, and "pantanal" is in only one.
pub fn jaguars() -> Collection {
  collection_of([
    "hunt: the jaguar cat cat jungle prey pantanal",
    "cubs: the jaguar cat cubs",
    "leopard: the cat prey spots",
    "forest: the jungle rain",
    "coupe: the jaguar car car engine",
    "dealer: the jaguar car price",
    "truck: the engine price",
    "weather: the rain",
  ])
}

// The items of README's example of folding. "mirror" has the same terms as "wire", and "reprint"
// has one more.
pub fn four_items() -> Collection {
  collection_of([
    "wire: storm coast flood rain",
    "mirror: storm coast flood rain",
    "ferry: storm ferry port delay",
    "reprint: storm coast flood rain update",
  ])
}

// The same, and two items that share little or nothing with them.
pub fn storms() -> Collection {
  var collection = four_items()
  collection.add("garden", counts_of("storm garden fence shed roof tree"))
  collection.add("recipe", counts_of("soup leek"))
  collection
}
