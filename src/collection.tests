import random

test "an item has the terms whose counts are positive" {
  var collection = Collection.new()
  collection.add("a", Map.of_pairs([("cat", 2), ("dog", 0)]))
  collection.add("b", Map.of_pairs([("cat", 1), ("owl", 1)]))
  expect collection.size() == 2 and collection.has("a") and not collection.has("c")
  expect collection.has_term("a", "cat") and collection.has_term("b", "owl")
  expect not collection.has_term("a", "dog") and not collection.has_term("a", "owl")
  expect not collection.has_term("c", "cat")
  expect ["cat", "owl", "dog", "Cat"].map(term => collection.items_with(term)) == [2, 1, 0, 0]
}

test "an item that's refused changes nothing" {
  var collection = Collection.new()
  collection.add("a", Map.of_pairs([("cat", 1)]))
  before = copy collection
  expect collection.add("a", Map.of_pairs([("dog", 1)])) fails :duplicate_id("a")
  expect collection.add("b", Map.of_pairs([("dog", 1), ("owl", -1)])) fails :negative_count("owl")
  expect collection == before
}

test "an item may have no terms" {
  var collection = Collection.new()
  collection.add("blank", Map())
  expect collection.has("blank") and collection.terms.is_empty()
}

test "an item's weights have length 1, however large its counts" (counts: Map<Text, Int>) {
  var collection = Collection.new()
  if counts.any((_, count) => count < 0) {
    expect collection.add("a", counts) fails :negative_count(_)
    return
  }

  collection.add("a", counts)
  entries = collection.items["a"]
  expect entries.size == counts.count((_, count) => count > 0)
  expect entries.is_empty() or entries.sum(entry => entry.weight * entry.weight).is_near(1.0, 1e-12)
}

test "the order of an item's counts doesn't change its weights" {
  counts = List.filled_by(40, n => ("term {n}", n + 1))
  var collection = Collection.new()
  collection.add("forward", Map.of_pairs(counts))
  collection.add("backward", Map.of_pairs(counts.reversed()))
  expect collection.items["forward"] == collection.items["backward"]
}

// One order can round the same as another by luck, so this tries many.
test "no shuffle of an item's counts changes its weights" (seed: u32) {
  var rng = random.new(seed), collection = Collection.new()
  var counts = List.filled_by(40, n => ("term {n}", 1 + rng.below(1000)))
  collection.add("first", Map.of_pairs(counts))
  rng.shuffle(edit counts)
  collection.add("shuffled", Map.of_pairs(counts))
  expect collection.items["first"] == collection.items["shuffled"]
}

test "a repeated term weighs 1 + ln count times as much as a single one, however large the count" {
  count = each(1, 2, 3, 1000, 1_000_000, 1 << 40, Int.max_value())
  var collection = Collection.new()
  collection.add("a", Map.of_pairs([("single", 1), ("repeated", count)]))
  entries = collection.items["a"]
  expect (entries[1].weight / entries[0].weight).is_near(1.0 + F64(count).ln(), 1e-12)
}
