// Each reason is a term that the item has, and is in its favor if it's an own term. Unlike
// distinct_terms.stet, this says both in one claim.

import local/more_like_these { Collection, Feedback, Recommendation, recommend }

pub fn explained(collection: Collection, feedback: Feedback, limit: Size) -> List<Recommendation> {
  claim if succeeds {
    every item in result { item.reasons.all_distinct(reason => reason.term) }
  }

  claim if succeeds {
    every item in result {
      every reason in item.reasons {
        collection.has_term(item.id, reason.term)
          and (reason.contribution > 0.0 or not feedback.starting_query.has(reason.term))
      }
    }
  }

  recommend(collection, feedback, limit)
}
