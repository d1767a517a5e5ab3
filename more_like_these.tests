import ./src/helpers { collection_of, counts_of, feedback_of, five_items, jaguars }
import ./tests/answers { plain_for, query_for, show_reasons }

fn ids_for(collection: Collection, words: Str, limit: Size = 10) -> Text {
  recommend(collection, feedback_of(words), limit).map(item => item.id).join(" ")
}

test "marks tell the two meanings of a query apart" {
  expect ids_for(jaguars(), "jaguar") == "cubs dealer coupe hunt"
  expect ids_for(jaguars(), "jaguar +hunt") == "cubs dealer leopard coupe forest"
  expect ids_for(jaguars(), "jaguar +hunt -coupe") == "cubs leopard dealer forest"
  expect ids_for(jaguars(), "jaguar +coupe -hunt") == "dealer cubs truck"
}

test "a dislike by itself lowers the items that are like it" {
  expect ids_for(jaguars(), "jaguar -coupe") == "cubs hunt dealer"
}

test "nothing is recommended without a term in its favor" {
  expect ids_for(jaguars(), each("", "zebra", "-coupe")) == ""
  expect ids_for(collection_of([]), "cat") == ""
}

test "a term whose pulls cancel recommends nothing, however many marks share it" {
  lines = List.filled_by(20, n => "{n}: {if n < 10 { "x" } else { "y" }}")
  collection = collection_of(lines.map(line => line[..]))

  // Two thirds of the likes have x, and all the dislikes do: 0.75 * 2 / 3 - 0.5 is 0.
  expect ids_for(collection, "+0 +1 +10 -2 -3 -4 -5 -6 -7") == "11 12 13 14 15 16 17 18 19"
}

test "an item whose reasons cancel isn't recommended" {
  // Two terms at 0.75 count for it, and three at 0.5 count against it.
  collection = collection_of(["good: a b", "bad: c d e", "mixed: a b c d e", "other: f"])
  expect ids_for(collection, "+good -bad") == ""
}

test "a marked item isn't recommended, even as the best match, and doesn't use up the limit" {
  expect ids_for(jaguars(), "car", 1) == "coupe"
  expect ids_for(jaguars(), each("car +coupe", "car -coupe"), 1) == "dealer"
  expect ids_for(jaguars(), "car +coupe +dealer", 1) == "truck"
}

test "an item can be recommended again once its mark is withdrawn" {
  var feedback = feedback_of("car -coupe")
  feedback.withdraw("coupe")
  expect recommend(jaguars(), feedback)[0].id == "coupe"
}

test "items that tie come in the order that they were added, under any limit" {
  collection = collection_of(["c: x y", "a: y x", "d: x", "b: x z"])
  expect ids_for(collection, "x", 0) == ""
  expect ids_for(collection, "x", 2) == "d c"
  expect ids_for(collection, "x", 1 << 56) == "d c a b"
}

test "the reasons are the terms for and against an item, and add up to its score" {
  items = recommend(jaguars(), feedback_of("jaguar +hunt -coupe"))
  expect items[1].id == "leopard" and items[1].reasons.map(reason => reason.term) == ["cat", "prey"]
  dealer = items[2]
  expect dealer.reasons.map(reason => reason.term) == ["jaguar", "car"]
  expect dealer.reasons[0].contribution > 0.0 and dealer.reasons[1].contribution < 0.0
  expect dealer.reasons.sum(reason => reason.contribution).is_near(dealer.score, 1e-12)
}

test "the largest pulls and counts still give finite scores" {
  var collection = jaguars()
  collection.add("huge", Map.of_pairs([("cat", Int.max_value()), ("car", Int.max_value())]))
  options = Options { liked_pull: 1e50, disliked_pull: 1e50 }
  items = recommend(collection, feedback_of("jaguar +huge -weather"), options: options)
  expect items.size == 5 and items.all(item => item.score.is_finite())
}

test "a refusal says what was wrong" {
  expect ids_for(jaguars(), "+lion") fails UnknownItem { id: "lion" }
  expect "{UnknownItem { id: "lion" }}" == "the collection has no item called \"lion\""
  expect "{AddError.duplicate_id("a")}" == "the collection already has an item called \"a\""
  expect "{AddError.negative_count("cat")}" == "the term \"cat\" has a negative count"
}

test "a starting query of one word doesn't drown out a long example" {
  filler = List.filled_by(400, n => "filler{n}").join(" ")
  collection = collection_of([
    "liked: jaguar cat jungle prey {filler}",
    "car: jaguar jaguar jaguar engine price",
    "cat: jaguar cat jungle prey",
    "rain: rain",
  ])

  expect ids_for(collection, "jaguar") == "car cat liked"
  expect ids_for(collection, "jaguar +liked") == "cat car"
}

test "the smallest pulls don't lose the items that have an own term" {
  options = Options { liked_pull: each(0.0, 5e-324, 1e-300), disliked_pull: each(0.0, 5e-324) }
  items = recommend(jaguars(), feedback_of("jaguar +hunt -coupe"), 2, options)
  expect items.map(item => item.id) == ["cubs", "dealer"]
}

test "when everything ties, the defaults keep the first terms by name and the first items added" {
  good = List.filled_by(20, n => "good{29 - n}").join(" ")
  bad = List.filled_by(20, n => "bad{29 - n}").join(" ")
  lines = List.filled_by(60, n => "{99 - n}: {if n % 2 == 0 { good } else { bad }}")
  collection = collection_of(lines.map(line => line[..]))

  terms = build_query(collection, feedback_of("+99 -98")).map(found => found.term)
  expect terms[..12] == List.filled_by(12, n => "good{10 + n}")
  expect terms[12..] == ["bad10", "bad11", "bad12", "bad13"]
  expect ids_for(collection, "+99 -98") == "97 95 93 91 89 87 85 83 81 79"
}

test "withdrawing doesn't bring back a mark that was replaced" {
  var feedback = feedback_of("jaguar +hunt -hunt")
  feedback.withdraw("hunt")
  expect query_for(five_items(), feedback) == "jaguar 1.000"
  expect plain_for(five_items(), feedback) == "cubs 0.707, dealer 0.707, coupe 0.509, hunt 0.453"
}

test "an own term that only disliked items have stays at its starting weight" {
  feedback = feedback_of("car -coupe -dealer")
  expect query_for(five_items(), feedback) == "car 1.000"
  expect plain_for(five_items(), feedback) == ""
}

test "max_share applies to a small collection too, unless the caller raises it" {
  collection =
    collection_of(["c1: cat purr", "c2: cat fur", "c3: cat paw", "k1: car wheel", "k2: car road"])
  feedback = feedback_of("+c1")
  expect query_for(collection, feedback) == "" and plain_for(collection, feedback) == ""

  options = Options { max_share: 1.0 }
  expect query_for(collection, feedback, options) == "cat 0.292"
  expect plain_for(collection, feedback, options) == "c2 0.206, c3 0.206"
}

fn items_and_a_blank() -> Collection {
  collection_of(["a: x y", "b: x z", "c: w", "d: v", "blank:"])
}

test "a liked item with no terms counts in the mean" {
  expect query_for(items_and_a_blank(), feedback_of("+a")) == "x 0.474"
  expect plain_for(items_and_a_blank(), feedback_of("+a")) == "b 0.335"
  expect query_for(items_and_a_blank(), feedback_of("+a +blank")) == "x 0.237"
  expect plain_for(items_and_a_blank(), feedback_of("+a +blank")) == "b 0.167"
}

test "a mark on an unknown item is refused until the item is added, and then counts" {
  var collection = items_and_a_blank()
  feedback = feedback_of("x +a +ghost")
  expect build_query(collection, feedback) fails UnknownItem { id: "ghost" }
  expect recommend(collection, feedback) fails UnknownItem { id: "ghost" }
  expect recommend_folded(collection, feedback) fails UnknownItem { id: "ghost" }

  collection.add("ghost", counts_of("x y"))
  expect query_for(collection, feedback) == "x 1.505"
  expect plain_for(collection, feedback) == "b 1.064"
}

test "a dislike with no pull moves no term, but its item is still left out" {
  (feedback, options) = (feedback_of("jaguar +hunt -coupe"), Options { disliked_pull: 0.0 })
  expect query_for(five_items(), feedback, options) == "jaguar 1.146, cat 0.750, prey 0.443"
  expect plain_for(five_items(), feedback, options) == "cubs 1.340, dealer 0.810, owl 0.313"
}

test "with no room for avoided terms, a dislike still holds back the liked ones" {
  (feedback, options) = (feedback_of("jaguar +hunt -coupe"), Options { max_avoided_terms: 0 })
  expect query_for(five_items(), feedback, options) == "jaguar 1.049, cat 0.750, prey 0.443"
  expect plain_for(five_items(), feedback, options) == "cubs 1.272, dealer 0.741, owl 0.313"
}

test "a term that's repeated in the starting query counts for more, and comes once" {
  expect plain_for(five_items(), feedback_of("cat car"))
    == "coupe 0.861, hunt 0.767, cubs 0.707, dealer 0.707"
  expect query_for(five_items(), feedback_of("cat cat car")) == "cat 1.000, car 0.591"
  expect plain_for(five_items(), feedback_of("cat cat car"))
    == "hunt 0.767, cubs 0.707, coupe 0.509, dealer 0.418"
}

test "terms that tie go in byte order, with capitals first and accents last" {
  collection = collection_of(["x: éclair zebra ant Zoo", "y: éclair zebra ant Zoo", "p: q", "r: s"])
  (feedback, options) = (feedback_of("+x"), Options { max_added_terms: 3 })
  expect query_for(collection, feedback, options) == "Zoo 0.750, ant 0.750, zebra 0.750"
  expect recommend(collection, feedback, options: options).map(show_reasons)
    == ["y 1.125: Zoo 0.375, ant 0.375, zebra 0.375"]
}
