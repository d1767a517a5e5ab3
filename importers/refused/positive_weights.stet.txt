// This claim is false, since a dislike can give a term a negative weight.

import local/more_like_these { Collection, Feedback, QueryTerm, build_query }

pub fn query_for(collection: Collection, feedback: Feedback) -> List<QueryTerm> {
  claim if succeeds {
    every each in result { each.weight > 0.0 }
  }

  build_query(collection, feedback)
}
