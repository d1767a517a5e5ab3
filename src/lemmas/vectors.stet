// Lemmas for the vectors' claims.

part of vectors

// A mean is 0 if no example has the term, and otherwise neither vanishes nor grows large.
internal proof fn mean_is_in_range(collection: Collection, ids: [Text], term: Str) {
  require ids.size <= Size.max_items()

  spec mean = mean_weight(collection, ids, term)

  claim if ids.any(id => collection.item_has(id, term)) {
    1e-41 <= mean <= 3.0
  } else {
    mean == 0.0
  }

  if ids.size > 0 { part_is_in_range(collection, ids, ids.size, term) }
}

proof fn part_is_in_range(collection: Collection, ids: [Text], group_size: Size, term: Str) {
  require ids.size <= group_size, 1 <= group_size <= Size.max_items()

  spec total = part_of_mean(collection, ids, group_size, term)

  claim is_partial_mean(total, ids.size, group_size)
  claim if ids.any(id => collection.item_has(id, term)) { total >= 1e-41 } else { total == 0.0 }

  if ids.last() is some(last) {
    earlier = ids[..ids.size - 1]
    part_is_in_range(collection, earlier, group_size, term)
    weight = example_weight(collection, last, term) else 1.0
    one_more_example(
      part_of_mean(collection, earlier, group_size, term),
      earlier.size,
      group_size,
      weight,
    )
  }
}

// The factor of 2 leaves room for rounding.
spec fn is_partial_mean(total: F64, count: Size, group_size: Size) -> Bool {
  0.0 <= total <= 3.0 and total <= 2.0 * F64(count) / F64(group_size)
}

proof fn one_more_example(total: F64, count: Size, group_size: Size, weight: F64) {
  require 0 <= count < group_size <= Size.max_items(), 1e-26 <= weight <= 1.0
  require is_partial_mean(total, count, group_size)

  spec next = total + weight / F64(group_size)

  claim is_partial_mean(total, count + 1, group_size)
  claim is_partial_mean(next, count + 1, group_size) and next >= 1e-41
}

proof fn share_of_strongest(weight: F64, strongest: F64) {
  require 1e-21 <= weight <= strongest <= 1e4

  claim 1e-26 <= weight / strongest <= 1.0
}
