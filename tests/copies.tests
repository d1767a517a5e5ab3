import more_like_these { NearCopy, UnknownItem, near_copies }
import ../src/helpers { collection_of, storms }
import ./answers { show_copies }

test "an item's copies go from the most alike to the least, with ties in the order added" {
  expect show_copies(near_copies(storms(), "wire")) == "mirror 1.000, reprint 0.800"
  expect show_copies(near_copies(storms(), "reprint")) == "wire 0.800, mirror 0.800"
  expect show_copies(near_copies(storms(), "wire", 1.0)) == "mirror 1.000"
}

test "even at a threshold of 0, a copy has to share a term" {
  expect show_copies(near_copies(storms(), "wire", 0.0))
    == "mirror 1.000, reprint 0.800, ferry 0.143, garden 0.111"
  expect near_copies(storms(), "recipe", 0.0).is_empty()
}

test "an item with no terms is a copy of nothing" {
  var collection = storms()
  collection.add("blank", Map())
  collection.add("zero", Map.of_pairs([("storm", 0)]))
  expect near_copies(collection, each("blank", "zero"), each(0.0, 0.8, 1.0)).is_empty()
}

test "every term counts once, however frequent it is" {
  collection = collection_of(["a: x x x x x y", "b: x y y y", "c: x x x x x z"])
  expect show_copies(near_copies(collection, "a", 0.0)) == "b 1.000, c 0.333"
}

test "a likeness of exactly the threshold meets it, for each whole percent" {
  percent = each(1..100)
  terms = List.filled_by(100, n => "term{n}")
  collection = collection_of(["all: {terms.join(" ")}", "some: {terms[..percent].join(" ")}"])
  threshold = "0.{percent.zero_pad(2)}".to_float() else panic("it's a decimal")
  expect near_copies(collection, "all", threshold) == [NearCopy { id: "some", likeness: threshold }]
  expect near_copies(collection, "all", F64.from_bits(threshold.bits() + 1)).is_empty()
}

test "the default threshold is no lower than 0.8" {
  terms = List.filled_by(1000, n => "term{n}")
  collection = collection_of(["all: {terms.join(" ")}", "most: {terms[..799].join(" ")}"])
  expect near_copies(collection, "all").is_empty()
}

test "asking for the copies of an unknown item fails, and names it" {
  expect near_copies(storms(), "gone") fails UnknownItem { id: "gone" }
}
