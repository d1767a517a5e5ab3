// Asking for the plain list twice doesn't panic.

import local/more_like_these { Collection, Feedback, recommend }

pub fn twice(collection: Collection, feedback: Feedback) -> Bool {
  claim never panics

  recommend(collection, feedback, 5).is_empty() and recommend(collection, feedback, 10).is_empty()
}
