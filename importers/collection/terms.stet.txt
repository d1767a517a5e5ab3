// An added item has just the terms that it was given, and no other item changes.

import local/more_like_these { Collection }

pub fn add_item(edit collection: Collection, id: Str, counts: Map<Text, Int>) {
  claim if fails { identical(collection, old collection) }
  claim if succeeds {
    every term: Text {
      collection.has_term(id, term) == ((counts.get(term) else 0) > 0)
    }
  }

  claim every other: Text {
    every term: Text {
      other == id or collection.has_term(other, term) == (old collection).has_term(other, term)
    }
  }

  collection.add(id, counts)
}
