import more_like_these { Collection, UnknownItem, recommend, recommend_folded }
import ../src/helpers { collection_of, feedback_of, four_items, storms }
import ./answers { plain_for, show_groups, show_item }

fn folded_for(collection: Collection, words: Str, limit: Size = 10) -> Text {
  show_groups(recommend_folded(collection, feedback_of(words), limit))
}

const wire_and_copies = "wire 0.500 [mirror 0.500 1.000] [reprint 0.447 0.800]"

test "only listed items use up the limit, and a full list still gathers their copies" {
  expect recommend(storms(), feedback_of("storm"), 2).map(item => item.id) == ["wire", "mirror"]
  expect folded_for(storms(), "storm", 2) == "{wire_and_copies}, ferry 0.500"
  expect folded_for(storms(), "storm", 1) == wire_and_copies
  expect folded_for(storms(), "storm", 0) == ""
  expect folded_for(storms(), "storm", each(10, 1 << 56))
    == "{wire_and_copies}, ferry 0.500, garden 0.408"
}

test "a higher threshold folds less" {
  expect show_groups(recommend_folded(storms(), feedback_of("storm"), threshold: 0.81))
    == "wire 0.500 [mirror 0.500 1.000], ferry 0.500, reprint 0.447, garden 0.408"
}

test "a threshold of 0 folds all that share a term, and one of 1 only those with the same terms" {
  expect show_groups(recommend_folded(four_items(), feedback_of("storm"), 10, threshold: 0.0))
    == "wire 0.500 [mirror 0.500 1.000] [ferry 0.500 0.143] [reprint 0.447 0.800]"
  expect show_groups(recommend_folded(four_items(), feedback_of("storm"), 10, threshold: 1.0))
    == "wire 0.500 [mirror 0.500 1.000], ferry 0.500, reprint 0.447"
}

test "a copy that isn't a match isn't folded" {
  expect folded_for(storms(), "update") == "reprint 0.447"
}

test "a marked item's copies are left out until the mark is withdrawn" {
  var feedback = feedback_of("storm +wire")
  expect plain_for(storms(), feedback) == "mirror 1.755, reprint 1.570, ferry 0.630, garden 0.515"
  expect show_groups(recommend_folded(storms(), feedback, 2)) == "ferry 0.630, garden 0.515"

  feedback.withdraw("wire")
  expect recommend_folded(storms(), feedback, 2)
    == recommend_folded(storms(), feedback_of("storm"), 2)
}

test "a marked item's copy is left out even if it has an own term that the marked item lacks" {
  expect folded_for(storms(), "update -wire") == ""
}

test "a like hides a copy that has an own term too, unless the threshold is raised" {
  feedback = feedback_of("update +wire")
  expect plain_for(four_items(), feedback) == "reprint 0.447"
  expect recommend_folded(four_items(), feedback).is_empty()
  expect show_groups(recommend_folded(four_items(), feedback, threshold: 0.9)) == "reprint 0.447"
}

test "an unknown marked item is named, even with a limit of 0" {
  expect folded_for(storms(), each("+gone", "storm -gone"), each(0, 10)) fails UnknownItem {
    id: "gone",
  }
}

test "copies don't chain, through a folded item or one that's left out" {
  collection = collection_of(["a: q w x y", "b: q w x y z", "c: q w x y z v"])
  expect folded_for(collection, "q") == "a 0.500 [b 0.447 0.800], c 0.408"
  expect folded_for(collection, "q -a") == "c 0.408"
  expect folded_for(collection, "q +b") == ""
}

test "a copy goes under the highest item that it's like, even if it's more like a lower one" {
  collection = collection_of(["a: q q q w x y", "b: q w x y z", "c: q q q w x y z v"])
  expect folded_for(collection, "q") == "a 0.771 [b 0.447 0.800], c 0.684"
}

test "folded copies go by score, and not by likeness or the order added" {
  collection = collection_of(["same: q w x y", "longer: q q w x y z", "top: q q q w x y"])
  expect folded_for(collection, "q") == "top 0.771 [longer 0.646 0.800] [same 0.500 1.000]"
}

test "ten items are listed by default" {
  lines = List.filled_by(12, n => "{n}: q only{n}")
  expect recommend_folded(collection_of(lines.map(line => line[..])), feedback_of("q")).size == 10
}

test "an empty collection gives an empty list" {
  expect folded_for(collection_of([]), "storm") == ""
}

test "50,000 copies fold under the first, in the order added" {
  var collection = Collection.new()
  for n in 0..50_000 {
    collection.add("{n}", Map.of_pairs([("storm", 1), ("coast", 1)]))
  }

  collection.add("last", Map.of_pairs([("storm", 1), ("ferry", 1), ("port", 1)]))

  groups = recommend_folded(collection, feedback_of("storm"), 2)
  expect groups.map(group => show_item(group.item)) == ["0 0.707", "last 0.577"]
  expect groups[0].copies.map(folded => folded.item.id) == List.filled_by(49_999, n => "{n + 1}")
  expect groups[1].copies.is_empty()
}
