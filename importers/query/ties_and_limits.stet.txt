// Terms that tie go in byte order, and the query keeps to `max_avoided_terms` and `max_share`.

import local/more_like_these { Collection, Feedback, Options, QueryTerm, build_query }

pub fn tidy_query(collection: Collection, feedback: Feedback, options: Options) -> List<QueryTerm> {
  claim if succeeds {
    every j in 0..result.size {
      every i in 0..j {
        result[i].weight > result[j].weight or result[i].term < result[j].term
      }
    }
  }

  claim if succeeds {
    result.count(each => not each.is_own and not each.weight > 0.0) <= options.max_avoided_terms
  }

  claim if succeeds {
    every each in result {
      each.is_own
        or F64(collection.items_with(each.term)) / F64(collection.size()) <= options.max_share
    }
  }

  build_query(collection, feedback, options)
}
