// An item's reasons are distinct terms that it has, and an own term's is in its favor.

import local/more_like_these { Collection, Feedback, Recommendation, recommend }

pub fn explained(collection: Collection, feedback: Feedback, limit: Size) -> List<Recommendation> {
  claim if succeeds {
    every item in result {
      every reason in item.reasons { collection.has_term(item.id, reason.term) }
    }
  }

  claim if succeeds {
    every item in result { item.reasons.all_distinct(reason => reason.term) }
  }

  claim if succeeds {
    every item in result {
      every reason in item.reasons {
        reason.contribution > 0.0 or not feedback.starting_query.has(reason.term)
      }
    }
  }

  recommend(collection, feedback, limit)
}
