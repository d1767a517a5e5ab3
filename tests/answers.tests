// Shows the package's answers as text, with each number rounded to three places.

import more_like_these {
  Collection, Feedback, Group, NearCopy, Options, Recommendation, build_query, recommend,
}

// Shows the query's terms, each with its weight.
pub fn query_for(
  collection: Collection,
  feedback: Feedback,
  options: Options = Options {},
) -> Text {
  query = build_query(collection, feedback, options)
  query.map(found => labeled(found.term, found.weight)).join(", ")
}

// Shows the plain list's items, each with its score.
pub fn plain_for(
  collection: Collection,
  feedback: Feedback,
  options: Options = Options {},
) -> Text {
  recommend(collection, feedback, options: options).map(show_item).join(", ")
}

pub fn show_item(item: Recommendation) -> Text { labeled(item.id, item.score) }

// Shows an item and its score, and after a colon its reasons.
pub fn show_reasons(item: Recommendation) -> Text {
  reasons = item.reasons.map(reason => labeled(reason.term, reason.contribution))
  "{show_item(item)}: {reasons.join(", ")}"
}

// Shows each listed item, and in brackets the score and likeness of each copy that's under it.
pub fn show_groups(groups: [Group]) -> Text {
  lines = groups.map(group => {
    copies = group.copies.map(folded => " [{labeled(show_item(folded.item), folded.likeness)}]")
    show_item(group.item) + copies.join("")
  })

  lines.join(", ")
}

pub fn show_copies(copies: [NearCopy]) -> Text {
  copies.map(found => labeled(found.id, found.likeness)).join(", ")
}

fn labeled(label: Str, number: F64) -> Text { "{label} {number.to_fixed(3)}" }
