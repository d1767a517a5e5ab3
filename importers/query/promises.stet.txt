// SPEC.md's two promises about the query: own terms are kept, and any other term with a positive
// weight is in a liked item.

import local/more_like_these { Collection, Feedback, QueryTerm, build_query }

pub fn query_for(collection: Collection, feedback: Feedback) -> List<QueryTerm> {
  claim if succeeds {
    every term in feedback.starting_query { result.any(each => each.term == term) }
  }

  claim if succeeds {
    every each in result {
      each.is_own
        or each.weight <= 0.0
        or feedback.liked.any(id => collection.has_term(id, each.term))
    }
  }

  build_query(collection, feedback)
}
