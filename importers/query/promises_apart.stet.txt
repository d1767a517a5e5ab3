// SPEC.md's two promises about the query, each with no other claim to lean on.

import local/more_like_these { Collection, Feedback, QueryTerm, build_query }

pub fn keeps_own_terms(collection: Collection, feedback: Feedback) -> List<QueryTerm> {
  claim if succeeds {
    every term in feedback.starting_query { result.any(each => each.term == term) }
  }

  build_query(collection, feedback)
}

pub fn favors_liked_terms(collection: Collection, feedback: Feedback) -> List<QueryTerm> {
  claim if succeeds {
    every each in result {
      feedback.starting_query.has(each.term)
        or each.weight <= 0.0
        or feedback.liked.any(id => collection.has_term(id, each.term))
    }
  }

  build_query(collection, feedback)
}
