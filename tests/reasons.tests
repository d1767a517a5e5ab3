import more_like_these { Recommendation, recommend, recommend_folded }
import ../src/helpers { collection_of, feedback_of }

fn shown(item: Recommendation) -> Text {
  reasons = item.reasons.map(reason => "{reason.term} {reason.contribution.to_fixed(3)}")
  "{item.id} {item.score.to_fixed(3)}: {reasons.join(", ")}"
}

test "reasons that tie go in the query's order, and not in the order that the item gave them" {
  collection = collection_of(["first: zebra mole ant", "second: ant mole zebra newt"])
  feedback = feedback_of("zebra mole ant")
  items = recommend(collection, feedback)
  expect items.map(shown) == [
    "first 1.732: ant 0.577, mole 0.577, zebra 0.577",
    "second 1.500: ant 0.500, mole 0.500, zebra 0.500",
  ]

  groups = recommend_folded(collection, feedback, threshold: 0.7)
  expect groups.map(group => group.item) == [items[0]]
  expect groups[0].copies.map(folded => (folded.item, folded.likeness)) == [(items[1], 0.75)]
}
