// An item has a reason for each of the query's terms that it has, highest first, and each is
// between 0 and that term's weight.

import local/more_like_these { Collection, Feedback, Recommendation, build_query, recommend }

pub fn fully_explained(collection: Collection, feedback: Feedback) -> List<Recommendation> {
  spec query = build_query(collection, feedback)

  claim if succeeds {
    every item in result {
      every j in 0..item.reasons.size {
        every i in 0..j { item.reasons[i].contribution >= item.reasons[j].contribution }
      }
    }
  }

  claim if succeeds {
    every item in result {
      every each in query {
        collection.has_term(item.id, each.term)
          == item.reasons.any(reason => reason.term == each.term)
      }
    }
  }

  claim if succeeds {
    every item in result {
      every reason in item.reasons {
        any each in query {
          each.term == reason.term
            and (0.0 <= reason.contribution <= 1.00001 * each.weight
              or 1.00001 * each.weight <= reason.contribution <= 0.0)
        }
      }
    }
  }

  recommend(collection, feedback)
}
