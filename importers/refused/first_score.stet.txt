// This claim is false, since the list may be empty.

import local/more_like_these { Collection, Feedback, recommend }

pub fn first_score(collection: Collection, feedback: Feedback) -> F64 {
  claim never panics

  recommend(collection, feedback)[0].score
}
