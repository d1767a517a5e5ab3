import more_like_these {
  Collection, Feedback, Group, Options, build_query, near_copies, recommend, recommend_folded,
}
import ../src/helpers { collection_of, feedback_of, five_items }
import ./answers { plain_for, query_for, show_copies, show_item, show_reasons }

fn cats_not_cars() -> Feedback { feedback_of("jaguar +hunt -coupe") }

fn blocking(terms: Str) -> Options {
  Options { blocked_terms: terms.words().map(term => copy term) }
}

fn expect_same_answers(feedback: Feedback, a: Options, b: Options) {
  collection = five_items()
  expect build_query(collection, feedback, a) == build_query(collection, feedback, b)
  expect recommend(collection, feedback, 10, a) == recommend(collection, feedback, 10, b)
  expect recommend_folded(collection, feedback, 10, a)
    == recommend_folded(collection, feedback, 10, b)
}

test "nothing is blocked by default" {
  expect query_for(five_items(), cats_not_cars())
    == "jaguar 1.049, cat 0.750, prey 0.443, car -0.500"
  expect plain_for(five_items(), cats_not_cars()) == "cubs 1.272, dealer 0.388, owl 0.313"
}

test "a blocked term doesn't count for an item, in either list" {
  options = blocking("prey")
  expect query_for(five_items(), cats_not_cars(), options) == "jaguar 1.049, cat 0.750, car -0.500"
  expect plain_for(five_items(), cats_not_cars(), options) == "cubs 1.272, dealer 0.388"

  groups = recommend_folded(five_items(), cats_not_cars(), options: options)
  expect groups.map(group => (group.item.id, group.copies.size)) == [("cubs", 0)]
}

test "a blocked term doesn't count against an item, and isn't a reason" {
  options = blocking("car")
  expect query_for(five_items(), cats_not_cars(), options) == "jaguar 1.049, cat 0.750, prey 0.443"
  expect plain_for(five_items(), cats_not_cars(), options) == "cubs 1.272, dealer 0.741, owl 0.313"

  dealer = recommend(five_items(), cats_not_cars(), options: options)[1]
  expect show_reasons(dealer) == "dealer 0.741: jaguar 0.741"
}

test "the next strongest positive term takes a blocked one's place" {
  expect query_for(five_items(), cats_not_cars(), Options { max_added_terms: 1 })
    == "jaguar 1.049, cat 0.750, car -0.500"

  options = Options { max_added_terms: 1, blocked_terms: ["cat"] }
  expect query_for(five_items(), cats_not_cars(), options) == "jaguar 1.049, prey 0.443, car -0.500"
  expect plain_for(five_items(), cats_not_cars(), options) == "cubs 0.741, dealer 0.388, owl 0.313"
}

test "the next strongest negative term takes a blocked one's place" {
  (feedback, options) = (feedback_of("jaguar -hunt"), Options { max_avoided_terms: 1 })
  expect query_for(five_items(), feedback, options) == "jaguar 1.000, cat -0.500"
  expect query_for(five_items(), feedback, Options { ..options, blocked_terms: ["cat"] })
    == "jaguar 1.000, prey -0.295"
}

test "terms are compared exactly, and order, repeats and unknown terms don't matter" {
  expect_same_answers(cats_not_cars(), blocking("Cat zebra"), Options {})
  expect_same_answers(cats_not_cars(), Options { blocked_terms: ["", "ca", "cat "] }, Options {})
  expect_same_answers(cats_not_cars(), blocking("zebra prey prey"), blocking("prey"))
  expect_same_answers(cats_not_cars(), blocking("prey car"), blocking("car prey"))
}

test "blocking all that could be learned leaves the query and both lists empty" {
  (feedback, options) = (feedback_of("+hunt"), blocking("cat prey"))
  expect query_for(five_items(), feedback, options) == ""
  expect plain_for(five_items(), feedback, options) == ""
  expect recommend_folded(five_items(), feedback, options: options).is_empty()
}

test "a blocked term still counts in an item's weights and in likeness" {
  collection =
    collection_of(["wire: storm coast flood rain", "reprint: storm coast flood rain update"])
  groups = recommend_folded(collection, feedback_of("storm"), options: blocking("update coast"))
  expect groups.map(group => (group.item.id, group.item.score)) == [("wire", 0.5)]
  expect groups[0].copies.map(folded => (folded.item.id, folded.likeness)) == [("reprint", 0.8)]
  expect show_item(groups[0].copies[0].item) == "reprint 0.447"
}

test "blocking an own term changes nothing, whether marks favor it, oppose it or leave it alone" {
  feedback = feedback_of(each("cat", "cat +hunt", "cat -hunt"))
  expect_same_answers(feedback, blocking("cat"), Options {})
  expect query_for(five_items(), cats_not_cars(), blocking("jaguar prey"))
    == "jaguar 1.049, cat 0.750, car -0.500"
}

// Four items on different subjects, each of which also has the boilerplate's terms.
fn subjects(boilerplate: Str) -> Collection {
  collection_of([
    "cats: {boilerplate} cat purr milk kitten",
    "lions: {boilerplate} cat mane pride roar",
    "cars: {boilerplate} car wheel road fuel",
    "bread: {boilerplate} flour yeast oven crust",
  ])
}

test "boilerplate makes copies even if it's blocked, unless it's left out or the threshold rises" {
  boilerplate = List.filled_by(40, n => "menu{n}").join(" ")
  (collection, feedback) = (subjects(boilerplate), feedback_of("cat -bread"))
  options = blocking(boilerplate)
  items = recommend(collection, feedback, options: options)
  expect items.map(show_item) == ["cats 0.151", "lions 0.151"]
  expect recommend_folded(collection, feedback, options: options).is_empty()
  expect show_copies(near_copies(collection, "bread")) == "cats 0.833, lions 0.833, cars 0.833"

  stricter = recommend_folded(collection, feedback, options: options, threshold: 0.9)
  expect stricter == items.map(item => Group { item, copies: [] })

  without = recommend_folded(subjects(""), feedback, options: options)
  expect without.map(group => (group.item.id, group.item.score)) == [("cats", 0.5), ("lions", 0.5)]
}
