// A blocked term is only in the query, or among the reasons, if it's an own term.

import local/more_like_these {
  Collection, Feedback, Options, QueryTerm, Recommendation, build_query, recommend,
}

pub fn query_for(collection: Collection, feedback: Feedback, options: Options) -> List<QueryTerm> {
  claim if succeeds {
    every term in options.blocked_terms {
      result.any(each => each.term == term) == feedback.starting_query.has(term)
    }
  }

  build_query(collection, feedback, options)
}

pub fn explained(
  collection: Collection,
  feedback: Feedback,
  blocked: Text,
) -> List<Recommendation> {
  claim if succeeds and not feedback.starting_query.has(blocked) {
    every item in result {
      every reason in item.reasons { reason.term != blocked }
    }
  }

  recommend(collection, feedback, options: Options { blocked_terms: [blocked] })
}
