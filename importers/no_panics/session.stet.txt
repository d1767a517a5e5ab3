// Marking, withdrawing and making each of the four requests doesn't panic.

import local/more_like_these {
  Collection, Feedback, build_query, near_copies, recommend, recommend_folded,
}

pub fn session(collection: Collection, edit feedback: Feedback, id: Str) -> Bool {
  claim never panics

  feedback.mark(id, :liked)
  query = build_query(collection, feedback)
  items = recommend(collection, feedback)
  feedback.withdraw(id)
  groups = recommend_folded(collection, feedback)
  copies = near_copies(collection, id)
  query.is_empty() and items.is_empty() and groups.is_empty() and copies.is_empty()
}
