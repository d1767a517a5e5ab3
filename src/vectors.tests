import ./helpers { collection_of }

test "a centroid is the mean of vectors whose strongest term is 1" {
  collection = collection_of(["a: cat", "b: cat dog", "c: dog", "blank:"])
  mean = centroid(collection, ["a", "b"])
  expect mean["cat"].weight.is_near(1.0, 1e-12) and mean["cat"].examples == 2
  expect mean["dog"].weight.is_near(0.5, 1e-12) and mean["dog"].examples == 1
  expect centroid(collection, []).is_empty() and centroid(collection, ["blank"]).is_empty()
  expect centroid(collection, ["a", "z"]) fails UnknownItem { id: "z" }
}

test "a term counts for more if it's rarer or repeated" {
  collection = collection_of(["a: cat dog owl", "b: cat dog", "c: fox"])
  weights = starting_weights(collection, ["cat", "dog", "dog", "owl"])
  expect weights["owl"] > weights["cat"] and weights["dog"] > weights["cat"]
  expect weights.values().max() == 1.0
}

test "a misspelled term doesn't weaken the others" {
  collection = collection_of(["a: cat", "b: dog", "c: dog", "d: dog"])
  weights = starting_weights(collection, ["cat", "cta"])
  expect weights["cat"] == 1.0 and weights["cta"] > 0.0
}

test "a misspelled term doesn't weaken a common one, even if it's repeated" {
  collection = collection_of(["a: cat", "b: cat dog"])
  expect starting_weights(collection, ["cat", "cta", "cta"])["cat"] == 1.0
}

test "a starting query has weights even if no item or every item has its term" {
  collection = collection_of(each([], ["a: dog"], ["a: cat"], ["a: cat", "b: cat"]))
  expect starting_weights(collection, ["cat"])["cat"] == 1.0
}
