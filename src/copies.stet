// Finds an item's near copies, which are the items that have nearly the same terms.

import ./collection { Collection, UnknownItem }
import ./query { Share }

must not panic

// The likeness of two items is the number of terms that both have, divided by the number that
// either has.
pub data NearCopy { id: Text, likeness: F64 }

internal data CopyAt { position: Size, likeness: F64 }

// Returns an item's near copies, most alike first.
pub fn most_alike(collection: Collection, id: Str, threshold: Share) -> List<NearCopy>
    fails UnknownItem {
  position = collection.position_of(id) else fail UnknownItem { id }

  // The sort is stable, so ties stay in the order that they were added.
  copies_of(collection, position, threshold)
    .sorted_by(each => -each.likeness)
    .map(each => NearCopy { id: collection.id_at(each.position), likeness: each.likeness })
}

// Returns the near copies of the item at a position, in the order that they were added.
internal fn copies_of(collection: Collection, original: Size, threshold: Share) -> List<CopyAt> {
  proved require original < collection.size()

  size = collection.term_count(original)
  var copies = List<CopyAt>()
  for each in collection.overlaps(original, fewest_shared(size, threshold)) {
    position = each.position
    likeness = share(each.shared, size + collection.term_count(position) - each.shared)
    if position != original and likeness >= threshold { copies.push(CopyAt { position, likeness }) }
  }

  copies
}

// Returns how many of an item's terms a near copy has to share, even if it has no others.
fn fewest_shared(size: Size, threshold: Share) -> Size {
  for shared in 1..size {
    if share(shared, size) >= threshold { return shared }
  }

  max(size, 1)
}

// The quotient rounds as a threshold's decimal does, so 14 in 25 meets 0.56. Comparing 14 with
// 0.56 * 25 would miss it.
fn share(some_terms: Int, all_terms: Int) -> F64 { F64(some_terms) / F64(all_terms) }
