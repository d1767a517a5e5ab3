// Rocchio feedback: moves the starting query toward the liked examples and away from the disliked
// ones, and keeps the few terms that moved the most.

import ./collection { Collection, UnknownItem }
import ./feedback { Feedback }
import ./vectors { Evidence, centroid, starting_weights }

must only panic explicitly

// How hard a group of examples pulls, where the starting query's pull is 1. The upper limit is only
// there to keep every score finite.
pub type Pull = F64 where 0.0 <= it <= 1e50

pub type Share = F64 where 0.0 <= it <= 1.0

// None of the limits applies to the user's own terms.
pub data Options {
  // Rocchio's beta and gamma.
  liked_pull: Pull = 0.75,
  disliked_pull: Pull = 0.5,
  // The most terms that feedback may add with a positive weight, and with a negative one.
  max_added_terms: Size = 12,
  max_avoided_terms: Size = 4,
  // A term is too rare if it's in fewer items than this.
  min_items: Size = 2,
  // A term is too common if it's in more than this share of the items.
  max_share: Share = 0.5,
}

// A positive weight counts in favor of an item that has the term, and a negative one against it.
pub data QueryTerm { term: Text, weight: F64, is_own: Bool }

// Returns the query's terms from the highest weight to the lowest.
pub fn build(collection: Collection, feedback: Feedback, options: Options) -> List<QueryTerm>
    fails UnknownItem {
  own = starting_weights(collection, feedback.starting_query)
  examples = Examples {
    liked: centroid(collection, feedback.liked),
    disliked: centroid(collection, feedback.disliked),
  }

  var query = List<QueryTerm>()
  for term, start in own {
    query.push(QueryTerm { term, weight: start + examples.gain(term, options), is_own: true })
  }

  var added = List<QueryTerm>(), avoided = List<QueryTerm>()
  for term, _ in examples.liked {
    weight = examples.shift(term, options)
    if weight > 0.0 and not own.has(term) and can_help(collection, examples, term, options) {
      added.push(QueryTerm { term, weight, is_own: false })
    }
  }

  for term, _ in examples.disliked {
    weight = examples.shift(term, options)
    if weight < 0.0 and not own.has(term) and can_help(collection, examples, term, options) {
      avoided.push(QueryTerm { term, weight, is_own: false })
    }
  }

  query.append(strongest(added, options.max_added_terms))
  query.append(strongest(avoided, options.max_avoided_terms))
  query.sorted_by(each => (-each.weight, each.term[..]))
}

// The centroids of the two groups of marked items.
type Examples { liked: Map<Text, Evidence>, disliked: Map<Text, Evidence> }

// Returns how far the examples move a term's weight.
fn Examples.shift(self, term: Str, options: Options) -> F64 {
  toward = @liked.get(term)?.weight else 0.0
  away = @disliked.get(term)?.weight else 0.0
  options.liked_pull * toward - options.disliked_pull * away
}

// Returns what the examples add to one of the user's own terms. They never take anything from it.
fn Examples.gain(self, term: Str, options: Options) -> F64 {
  shift = @shift(term, options)
  if @liked.has(term) and shift > 0.0 { shift } else { 0.0 }
}

// Returns how many of the marked items have the term.
fn Examples.items_with(self, term: Str) -> Int {
  (@liked.get(term)?.examples else 0) + (@disliked.get(term)?.examples else 0)
}

// Whatever the options say, a term that only marked items have is too rare, since it can't match
// anything that may be recommended.
fn can_help(collection: Collection, examples: Examples, term: Str, options: Options) -> Bool {
  items = collection.items_with(term)
  items > examples.items_with(term)
    and items >= options.min_items
    and F64(items) / F64(collection.size()) <= options.max_share
}

fn strongest(take terms: List<QueryTerm>, limit: Size) -> List<QueryTerm> {
  terms.sort_by(each => (-each.weight.abs(), each.term[..]))
  terms.truncate(limit)
  terms
}
