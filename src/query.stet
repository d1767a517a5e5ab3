// Rocchio feedback: moves the starting query toward the liked examples and away from the disliked
// ones, and keeps the few terms that moved the most.

import ./collection { Collection, UnknownItem }
import ./feedback { Feedback }
import ./vectors { Evidence, Positive, centroid, starting_weights }

must not panic

// How hard a group of examples pulls, where the starting query's pull is 1. The upper limit is only
// there to keep every score finite.
pub type Pull = F64 where 0.0 <= it <= 1e50

pub type Share = F64 where 0.0 <= it <= 1.0

// None of the limits applies to the user's own terms.
pub data Options {
  // Rocchio's beta and gamma.
  liked_pull: Pull = 0.75,
  disliked_pull: Pull = 0.5,
  // The most terms that feedback may add with a positive weight, and with a negative one.
  max_added_terms: Size = 12,
  max_avoided_terms: Size = 4,
  // A term is too rare if it's in fewer items than this.
  min_items: Size = 2,
  // A term is too common if it's in more than this share of the items.
  max_share: Share = 0.5,
}

// A positive weight counts in favor of an item that has the term, and a negative one against it.
pub data QueryTerm { term: Text, weight: F64, is_own: Bool }

// Returns the query's terms from the highest weight to the lowest.
pub fn build(collection: Collection, feedback: Feedback, options: Options) -> List<QueryTerm>
    fails UnknownItem {
  claim fails == (feedback.liked + feedback.disliked).any(id => not collection.has(id))

  // The user's own terms are always kept, and never lose weight.
  claim if succeeds {
    every term in feedback.starting_query { result.any(each => each.term == term) }
  }

  claim if succeeds {
    every each in result { each.is_own == feedback.starting_query.has(each.term) }
  }

  claim if succeeds {
    every each in result {
      if each.is_own {
        each.weight > 0.0 and each.weight >= starting_weight(collection, feedback, each.term)
      }
    }
  }

  // A term that no liked item has gains no weight.
  claim if succeeds {
    every each in result {
      feedback.liked.any(id => collection.has_term(id, each.term))
        or each.weight <= starting_weight(collection, feedback, each.term)
    }
  }

  // The query is short, and what it learns is neither too rare nor too common.
  claim if succeeds {
    result.count(each => not each.is_own and each.weight > 0.0) <= options.max_added_terms
  }

  claim if succeeds {
    result.count(each => not each.is_own and not each.weight > 0.0) <= options.max_avoided_terms
  }

  claim if succeeds {
    every each in result {
      each.is_own or is_within_limits(collection, each.term, options)
    }
  }

  own = starting_weights(collection, feedback.starting_query)
  examples = Examples {
    liked: centroid(collection, feedback.liked),
    disliked: centroid(collection, feedback.disliked),
  }

  kept = own_terms(own, examples, options)
  learned = learned_terms(collection, own, examples, options)
  added = strongest(learned.filter(each => each.weight > 0.0), options.max_added_terms)
  avoided = strongest(learned.filter(each => each.weight < 0.0), options.max_avoided_terms)
  (kept + added + avoided).sorted_by(each => (-each.weight, each.term[..]))
}

// Returns the user's own terms. The examples may add to their weights, but never take from them.
fn own_terms(own: Map<Text, Positive>, examples: Examples, options: Options) -> List<QueryTerm> {
  claim result.size == own.size
  claim every term, _ in own { result.any(each => each.term == term) }
  claim every each in result {
    each.is_own
      and own.get(each.term) is some(start)
      and each.weight >= start
      and (examples.liked.has(each.term) or each.weight == start)
  }

  own.map((term, start) => {
    moved = start + examples.shift(term, options)
    weight: F64 = if examples.liked.has(term) and moved > start { moved } else { start }
    QueryTerm { term, weight, is_own: true }
  })
}

// Returns every other term that could help. Only a liked example can give one a positive weight.
fn learned_terms(
  collection: Collection,
  own: Map<Text, Positive>,
  examples: Examples,
  options: Options,
) -> List<QueryTerm> {
  claim every each in result {
    not each.is_own
      and not own.has(each.term)
      and is_within_limits(collection, each.term, options)
      and (examples.liked.has(each.term) or each.weight < 0.0)
  }

  var learned = List<QueryTerm>()
  for term, _ in examples.liked {
    weight = examples.shift(term, options)
    if weight > 0.0 and not own.has(term) and can_help(collection, examples, term, options) {
      learned.push(QueryTerm { term, weight, is_own: false })
    }
  }

  for term, _ in examples.disliked {
    weight = examples.shift(term, options)
    if weight < 0.0 and not own.has(term) and can_help(collection, examples, term, options) {
      learned.push(QueryTerm { term, weight, is_own: false })
    }
  }

  learned
}

// The centroids of the two groups of marked items.
type Examples { liked: Map<Text, Evidence>, disliked: Map<Text, Evidence> }

// Returns how far the examples move a term's weight.
fn Examples.shift(self, term: Str, options: Options) -> F64 {
  toward = @liked.get(term)?.weight else 0.0
  away = @disliked.get(term)?.weight else 0.0
  options.liked_pull * toward - options.disliked_pull * away
}

// Returns how many of the marked items have the term.
fn Examples.items_with(self, term: Str) -> Int {
  (@liked.get(term)?.examples else 0) + (@disliked.get(term)?.examples else 0)
}

// Whatever the options say, a term that only marked items have is too rare, since it can't match
// anything that may be recommended.
fn can_help(collection: Collection, examples: Examples, term: Str, options: Options) -> Bool {
  items = collection.items_with(term)
  items > examples.items_with(term)
    and items >= options.min_items
    and F64(items) / F64(collection.size()) <= options.max_share
}

fn strongest(take terms: List<QueryTerm>, limit: Size) -> List<QueryTerm> {
  claim result.size <= limit
  claim every each in result { (old terms).any(other => identical(other, each)) }

  terms.sort_by(each => (-each.weight.abs(), each.term[..]))
  terms.truncate(limit)
  terms
}

// The claims above are written in terms of these definitions.

// Returns a term's weight before any feedback, which is 0 unless it's one of the user's own.
spec fn starting_weight(collection: Collection, feedback: Feedback, term: Str) -> F64 {
  starting_weights(collection, feedback.starting_query).get(term) else 0.0
}

spec fn is_within_limits(collection: Collection, term: Str, options: Options) -> Bool {
  items = collection.items_with(term)
  items >= options.min_items and F64(items) / F64(collection.size()) <= options.max_share
}
