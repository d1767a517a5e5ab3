// Whatever the options, the query is in order, each sign has a cause, and what it learns is neither
// too rare nor too much.

import local/more_like_these { Collection, Feedback, Options, QueryTerm, build_query }

pub fn query_for(collection: Collection, feedback: Feedback, options: Options) -> List<QueryTerm> {
  claim fails == (feedback.liked + feedback.disliked).any(id => not collection.has(id))
  claim if succeeds { result.all_distinct(each => each.term) }
  claim if succeeds {
    every j in 0..result.size {
      every i in 0..j { result[i].weight >= result[j].weight }
    }
  }

  claim if succeeds {
    every term in feedback.starting_query {
      result.any(each => each.term == term and each.is_own and each.weight > 0.0)
    }
  }

  claim if succeeds {
    every each in result {
      each.is_own
        or each.weight <= 0.0
        or feedback.liked.any(id => collection.has_term(id, each.term))
    }
  }

  claim if succeeds {
    every each in result {
      each.weight >= 0.0 or feedback.disliked.any(id => collection.has_term(id, each.term))
    }
  }

  claim if succeeds {
    every each in result {
      each.is_own or collection.items_with(each.term) >= options.min_items
    }
  }

  claim if succeeds {
    every each in result {
      each.is_own or any id: Text {
        collection.has_term(id, each.term) and feedback.mark_of(id) is none
      }
    }
  }

  claim if succeeds {
    result.count(each => not each.is_own and each.weight > 0.0) <= options.max_added_terms
  }

  build_query(collection, feedback, options)
}
