// Finds an item's near copies, which are the items that have nearly the same terms.

import ./collection { Collection, Goal, UnknownItem, counts_give_both_and_either, likeness_from }
import ./share { Share }

must not panic

// The likeness of two items is the number of terms that both have, divided by the number that
// either has.
pub data NearCopy { id: Text, likeness: F64 }

internal data CopyAt { position: Size, likeness: F64 }

// Returns an item's near copies, most alike first.
pub fn most_alike(collection: Collection, id: Str, threshold: Share) -> List<NearCopy>
    fails UnknownItem {
  claim fails == not collection.has(id)
  claim if succeeds {
    are_all_copies(result, collection, id, threshold) and is_most_alike_first(result, collection)
  }

  position = collection.position_of(id) else fail UnknownItem { id }

  // The sort is stable, so ties stay in the order that they were added.
  copies_of(collection, position, threshold)
    .sorted_by(each => -each.likeness)
    .map(each => NearCopy { id: collection.id_at(each.position), likeness: each.likeness })
}

// Returns the near copies of the item at a position, in the order that they were added.
internal fn copies_of(collection: Collection, original: Size, threshold: Share) -> List<CopyAt> {
  proved require original < collection.size()

  spec id = collection.id_at(original)

  claim every j in 0..result.size {
    every i in 0..j { result[i].position < result[j].position }
  }

  claim every each in result {
    each.position < collection.size()
      and are_near_copies(collection, id, collection.id_at(each.position), threshold)
      and identical(each.likeness, likeness_of(collection, id, collection.id_at(each.position)))
  }

  claim every position in 0..collection.size() {
    if are_near_copies(collection, id, collection.id_at(position), threshold) {
      result.any(each => each.position == position)
    }
  }

  size = collection.term_count(original)
  goal = Goal.new(size, threshold)
  overlaps = collection.overlaps(original, goal)
  prove every position in 0..collection.size() {
    if are_near_copies(collection, id, collection.id_at(position), threshold) {
      collection.can_meet(goal, position, collection.shared_terms(original, position))
    }
  } by {
    counts_give_both_and_either(collection, original, position)
    more_terms_lower_likeness(
      collection.shared_terms(original, position),
      size,
      collection.terms_in_either(id, collection.id_at(position)),
    )
  }

  var copies = List<CopyAt>()
  for at, each in overlaps {
    invariant every found in copies {
      every later in overlaps[at..] { found.position < later.position }
    }

    invariant every done in overlaps[..at] {
      if are_near_copies(collection, id, collection.id_at(done.position), threshold) {
        copies.any(found => found.position == done.position)
      }
    }

    proof counts_give_both_and_either(collection, original, each.position)
    position = each.position
    likeness = likeness_from(each.shared, size, collection.term_count(position))
    if position != original and likeness >= threshold { copies.push(CopyAt { position, likeness }) }
  }

  copies
}

// The claims above are written in terms of these definitions.

pub spec fn likeness_of(collection: Collection, a: Str, b: Str) -> F64 {
  F64(collection.terms_in_both(a, b)) / F64(collection.terms_in_either(a, b))
}

pub spec fn are_near_copies(collection: Collection, a: Str, b: Str, threshold: F64) -> Bool {
  a != b and collection.terms_in_both(a, b) > 0 and likeness_of(collection, a, b) >= threshold
}

// Whether a list has each of an item's near copies, with its likeness, and nothing else.
pub spec fn are_all_copies(
  copies: [NearCopy],
  collection: Collection,
  id: Str,
  threshold: F64,
) -> Bool {
  (every each in copies {
    collection.has(each.id)
      and are_near_copies(collection, id, each.id, threshold)
      and each.likeness == likeness_of(collection, id, each.id)
  })
    and every other: Text {
      if are_near_copies(collection, id, other, threshold) { copies.any(each => each.id == other) }
    }
}

pub spec fn is_most_alike_first(copies: [NearCopy], collection: Collection) -> Bool {
  every j in 0..copies.size {
    every i in 0..j { comes_before(copies[i], copies[j], collection) }
  }
}

// Whether `a` is more alike than `b`, or just as alike and was added first.
spec fn comes_before(a: NearCopy, b: NearCopy, collection: Collection) -> Bool {
  position_a = collection.position_of(a.id) else return false
  position_b = collection.position_of(b.id) else return false
  a.likeness > b.likeness or (a.likeness == b.likeness and position_a < position_b)
}

proof fn more_terms_lower_likeness(shared: Int, fewer: Int, more: Int) {
  require 1 <= shared <= fewer <= more <= 1 << 50

  claim F64(shared) / F64(more) <= F64(shared) / F64(fewer)
}
