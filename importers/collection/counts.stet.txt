// When an item is refused, and how adding one changes the number of items with each term.

import local/more_like_these { Collection }

pub fn add_and_count(edit collection: Collection, id: Str, counts: Map<Text, Int>) {
  claim fails == ((old collection).has(id) or counts.any((_, count) => count < 0))
  claim if succeeds {
    every term: Text {
      collection.items_with(term)
        == (old collection).items_with(term) + Int(collection.has_term(id, term))
    }
  }

  collection.add(id, counts)
}
