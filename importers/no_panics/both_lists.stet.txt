// Asking for the plain list and then the folded one doesn't panic.

import local/more_like_these { Collection, Feedback, recommend, recommend_folded }

pub fn both_lists(collection: Collection, feedback: Feedback) -> Bool {
  claim never panics

  recommend(collection, feedback).is_empty() and recommend_folded(collection, feedback).is_empty()
}
