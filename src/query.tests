import ./helpers { collection_of, feedback_of, jaguars }

// Returns the query's terms in order, with a "-" before each that has a negative weight.
fn terms_for(collection: Collection, words: Str, options: Options = Options {}) -> Text {
  query = build(collection, feedback_of(words), options)
  query.map(term => if term.weight > 0.0 { term.term } else { "-{term.term}" }).join(" ")
}

fn weight_of(term: Str, words: Str, options: Options = Options {}) -> F64 {
  query = build(jaguars(), feedback_of(words), options)
  query.first_where(found => found.term == term)?.weight else panic("{term} isn't in the query")
}

test "the query moves toward what's liked and away from what's disliked" {
  expect terms_for(jaguars(), "") == ""
  expect terms_for(jaguars(), "+hunt") == "cat jungle prey jaguar"
  expect terms_for(jaguars(), "-coupe") == "-jaguar -engine -car"
  expect terms_for(jaguars(), "+hunt -coupe") == "cat jungle prey jaguar -engine -car"
}

test "the weights follow Rocchio's formula" {
  // Every term is in two items, so they're equally rare, and each weighs 1 in its item.
  collection = collection_of(["a: x y", "b: y z", "c: x z w", "d: w"])
  query = build(collection, feedback_of("y +a -b"), Options { liked_pull: 0.8, disliked_pull: 0.3 })
  expect query.map(term => (term.term, term.is_own)) == [("y", true), ("x", false), ("z", false)]
  expect query[0].weight.is_near(1.0 + (0.8 - 0.3), 1e-12)
  expect query[1].weight.is_near(0.8, 1e-12)
  expect query[2].weight.is_near(-0.3, 1e-12)
}

test "a term on either limit is kept, and one past it is discarded" {
  expect terms_for(jaguars(), "+hunt", Options { min_items: 3 }) == "cat jaguar"
  expect terms_for(jaguars(), "+hunt", Options { max_share: 0.375 }) == "cat jungle prey"
  expect terms_for(jaguars(), "+hunt", Options { max_share: 1.0 }) == "cat jungle prey jaguar the"
}

test "a term that only marked items have is too rare, whatever the options" {
  expect terms_for(jaguars(), "+hunt -forest", Options { min_items: 0 }) == "cat prey jaguar -rain"
}

test "only the strongest terms are kept, and ties go in byte order" {
  options = Options { max_added_terms: 2, max_avoided_terms: 1 }
  expect terms_for(jaguars(), "+hunt -coupe", options) == "cat jungle -car"
}

test "own terms are kept though they're common, rare, unknown or over the limit" {
  options = Options { max_added_terms: 0, max_avoided_terms: 0 }
  expect terms_for(jaguars(), "the pantanal zebra +hunt -coupe", options) == "pantanal the zebra"
  expect terms_for(collection_of([]), "cat") == "cat"
}

test "an own term that's only in disliked items keeps exactly its starting weight" {
  options = Options { disliked_pull: each(0.0, 0.5, 1e50) }
  expect weight_of("car", "car cat +hunt -coupe -dealer", options) == weight_of("car", "car cat")
  expect weight_of("cat", "car cat +hunt -coupe -dealer", options) > weight_of("cat", "car cat")
}

test "a term whose pulls cancel is left out" {
  collection = collection_of(["a: x", "b: x", "c: x", "d:", "e:", "f:"])
  expect terms_for(collection, "+a -b", Options { liked_pull: 1.0, disliked_pull: 1.0 }) == ""
}

test "withdrawing any mark gives exactly the query that never had it" {
  marks = ["+leopard", "-dealer", "+hunt", "-coupe", "+cubs"]
  withdrawn = each(marks)
  var feedback = feedback_of("jaguar {marks.join(" ")}")
  feedback.withdraw(withdrawn[1..])
  others = feedback_of("jaguar {marks.filter(mark => mark != withdrawn).reversed().join(" ")}")
  expect build(jaguars(), feedback, Options {}) == build(jaguars(), others, Options {})
}

test "a mark on an item that isn't in the collection is refused" {
  expect terms_for(jaguars(), each("+lion", "+hunt -lion")) fails UnknownItem { id: "lion" }
}
