// Rocchio feedback: moves the starting query toward the liked examples and away from the disliked
// ones, and keeps the few terms that moved the most.

part lemmas/query

import ./collection { Collection, UnknownItem, count_shows_another_item }
import ./feedback { Feedback, Mark }
import ./rounding { is_rounding_error }
import ./share { Share }
import ./vectors {
  Evidence, Positive, centroid, mean_is_in_range, mean_weight, starting_weights, centroid_weight,
}

must not panic

// How hard a group of examples pulls, where the starting query's pull is 1. The upper limit is only
// there to keep every score finite.
pub type Pull = F64 where 0.0 <= it <= 1e50

// None of the limits applies to the user's own terms.
pub data Options {
  // Rocchio's beta and gamma.
  liked_pull: Pull = 0.75,
  disliked_pull: Pull = 0.5,
  // The most terms that feedback may add with a positive weight, and with a negative one.
  max_added_terms: Size = 12,
  max_avoided_terms: Size = 4,
  // A term is too rare if it's in fewer items than this.
  min_items: Size = 2,
  // A term is too common if it's in more than this share of the items.
  max_share: Share = 0.5,
  // Terms that feedback may not add, with either sign. An own term is kept even if it's here.
  blocked_terms: List<Text> = [],
}

// A positive weight counts in favor of an item that has the term, and a negative one against it.
pub data QueryTerm { term: Text, weight: F64, is_own: Bool }

// Returns the query's terms from the highest weight to the lowest.
pub fn build(collection: Collection, feedback: Feedback, options: Options) -> List<QueryTerm>
    fails UnknownItem {
  claim fails == (feedback.liked + feedback.disliked).any(id => not collection.has(id))

  // The user's own terms are always kept, and never lose weight.
  claim if succeeds {
    every term in feedback.starting_query { result.any(each => each.term == term) }
  }

  claim if succeeds {
    every each in result { each.is_own == feedback.starting_query.has(each.term) }
  }

  claim if succeeds {
    every each in result {
      if each.is_own {
        each.weight >= 1e-26 and each.weight >= starting_weight(collection, feedback, each.term)
      }
    }
  }

  // A term that no liked item has gains no weight.
  claim if succeeds {
    every each in result {
      is_in_any(collection, feedback.liked, each.term)
        or each.weight <= starting_weight(collection, feedback, each.term)
    }
  }

  // The query is short, and what it learns is neither too rare nor too common.
  claim if succeeds { result.count(is_added) <= options.max_added_terms }

  claim if succeeds { result.count(is_avoided) <= options.max_avoided_terms }

  claim if succeeds {
    every each in result {
      each.is_own or is_within_limits(collection, each.term, options)
    }
  }

  // A term that only marked items have is never learned.
  claim if succeeds {
    every each in result {
      each.is_own or is_in_unmarked_item(collection, feedback, each.term)
    }
  }

  // No like or dislike brings a blocked term into the query.
  claim if succeeds {
    every each in result { each.is_own or not options.blocked_terms.has(each.term) }
  }

  // No term comes twice, and they go from the highest weight to the lowest.
  claim if succeeds { is_well_formed(result) and is_highest_first(result) }

  // The weights follow Rocchio's formula, except that an own term only moves up.
  claim if succeeds {
    every each in result {
      start = starting_weight(collection, feedback, each.term)
      shift = shift_of(collection, feedback, each.term, options)
      each.weight == if each.is_own { max(start, start + shift) } else { shift }
    }
  }

  // An unblocked term that could help is only left out if its side is full of stronger ones.
  claim if succeeds {
    every term: Text {
      if may_learn(collection, feedback, term, options) {
        is_kept_or_beaten(term, shift_of(collection, feedback, term, options), result, options)
      }
    }
  }

  // Marks aren't ignored. If there's room, a usable term that's only liked counts in an item's
  // favor, and one that's only disliked counts against it.
  claim if succeeds
      and options.liked_pull >= 1e-9
      and result.count(is_added) < options.max_added_terms {
    every term: Text {
      if may_learn(collection, feedback, term, options)
          and is_in_any(collection, feedback.liked, term)
          and not is_in_any(collection, feedback.disliked, term) {
        result.any(each => each.term == term and each.weight > 0.0)
      }
    }
  }

  claim if succeeds
      and options.disliked_pull >= 1e-9
      and result.count(is_avoided) < options.max_avoided_terms {
    every term: Text {
      if may_learn(collection, feedback, term, options)
          and is_in_any(collection, feedback.disliked, term)
          and not is_in_any(collection, feedback.liked, term) {
        result.any(each => each.term == term and each.weight < 0.0)
      }
    }
  }

  // Only a dislike can make a term count against an item.
  claim if succeeds {
    every each in result {
      each.weight >= 0.0 or is_in_any(collection, feedback.disliked, each.term)
    }
  }

  own = starting_weights(collection, feedback.starting_query)
  examples = Examples.of(collection, feedback)
  prove every term: Text {
    identical(examples.shift(term, options), shift_of(collection, feedback, term, options))
  }

  prove every term: Text { -4e50 <= examples.shift(term, options) <= 4e50 } by {
    mean_is_in_range(collection, feedback.liked, term)
    mean_is_in_range(collection, feedback.disliked, term)  // A shift is made of both means.
  }

  kept = own_terms(own, examples, options)
  prove is_well_formed(kept)  // This is what `shorten` requires.

  learner = Learner { collection, own, examples, options, blocked: Set.of(options.blocked_terms) }
  favored = learner.terms_from(:liked)
  opposed = learner.terms_from(:disliked)
  prove every term: Text {
    shift = shift_of(collection, feedback, term, options)
    if may_learn(collection, feedback, term, options) and shift > 0.0 {
      favored.any(each => each.term == term and identical(each.weight, shift))
    }
  }

  prove every term: Text {
    shift = shift_of(collection, feedback, term, options)
    if may_learn(collection, feedback, term, options) and shift < 0.0 {
      opposed.any(each => each.term == term and identical(each.weight, shift))
    }
  }

  shorten(kept, favored, opposed, options)
}

// Returns all the own terms, and as many of the strongest of each sign as the options allow.
fn shorten(
  own: [QueryTerm],
  take favored: List<QueryTerm>,
  take opposed: List<QueryTerm>,
  options: Options,
) -> List<QueryTerm> {
  proved require is_well_formed(own) and every each in own { each.is_own }
  proved require is_well_formed(favored) and is_well_formed(opposed)
  proved require every each in favored { is_added(each) and not has_term(own, each.term) }
  proved require every each in opposed {
    not each.is_own
      and each.weight < 0.0
      and not has_term(own, each.term)
      and not has_term(favored, each.term)
  }

  claim is_well_formed(result) and is_highest_first(result)
  claim every each in own { has_term(result, each.term) }
  claim every each in result {
    if each.is_own {
      is_among(each, own)
    } else {
      is_among(each, old favored) or is_among(each, old opposed)
    }
  }

  claim result.count(is_added) <= options.max_added_terms
  claim result.count(is_avoided) <= options.max_avoided_terms

  claim every each in old favored { is_kept_or_beaten(each.term, each.weight, result, options) }
  claim every each in old opposed { is_kept_or_beaten(each.term, each.weight, result, options) }

  spec learned = favored + opposed
  added = strongest(favored, options.max_added_terms)
  avoided = strongest(opposed, options.max_avoided_terms)

  // Each side only has terms that it was given, so no term is on both.
  prove every each in added { each.weight > 0.0 and is_among(each, old favored) }
  prove every each in avoided { each.weight < 0.0 and is_among(each, old opposed) }
  prove every each in avoided { not has_term(added, each.term) }
  prove is_well_formed(own + added)

  spec all = own + added + avoided
  proof sides_keep_their_sizes(own, added, avoided)
  prove every each in learned { is_kept_or_beaten(each.term, each.weight, all, options) }
  query = highest_first(own + added + avoided)
  prove every each in learned { is_kept_or_beaten(each.term, each.weight, query, options) } by {
    order_is_ignored(each.term, each.weight, all, query, options)
  }

  query
}

fn highest_first(take terms: List<QueryTerm>) -> List<QueryTerm> {
  proved require is_well_formed(terms)

  claim is_permutation(result, old terms) and is_well_formed(result) and is_highest_first(result)

  terms.sort_by(each => (-each.weight, each.term[..]))
  terms
}

// Returns the user's own terms. The examples may add to their weights, but never take from them.
fn own_terms(own: Map<Text, Positive>, examples: Examples, options: Options) -> List<QueryTerm> {
  claim result.size == own.size and result.all_distinct(each => each.term)
  claim every term, _ in own { result.any(each => each.term == term) }
  claim every each in result {
    each.is_own
      and own.get(each.term) is some(start)
      and each.weight >= start
      and (examples.liked.has(each.term) or each.weight == start)
  }

  claim every each in result {
    shift = examples.shift(each.term, options)
    if own.get(each.term) is some(start) and start <= 1.0 and -4e50 <= shift <= 4e50 {
      each.weight <= 1e51
        and (not examples.liked.has(each.term) or each.weight == max(start, start + shift))
    }
  }

  own.map((term, start) => {
    moved = start + examples.shift(term, options)
    weight: F64 = if examples.liked.has(term) and moved > start { moved } else { start }
    QueryTerm { term, weight, is_own: true }
  })
}

// All that decides which terms the marks may add to the query. `blocked` has the options' blocked
// terms.
type Learner {
  collection: read Collection,
  own: read Map<Text, Positive>,
  examples: read Examples,
  options: read Options,
  blocked: Set<Text>,
}

// Whether a term may be learned. Whatever the options say, one that only marked items have is too
// rare, since it can't match anything that may be recommended.
fn Learner.allows(self, term: Str) -> Bool {
  if @own.has(term) { return false }
  items = @collection.items_with(term)
  items > @examples.items_with(term)
    and items >= @options.min_items
    and F64(items) / F64(@collection.size()) <= @options.max_share
    and not @blocked.has(term)
}

// Returns every term that may be learned from the items with a mark, and that moves that mark's
// way.
fn Learner.terms_from(self, mark: Mark) -> List<QueryTerm> {
  claim every each in result {
    not each.is_own
      and not @own.has(each.term)
      and not @blocked.has(each.term)
      and is_within_limits(@collection, each.term, @options)
      and @examples.with_mark(mark).has(each.term)
      and goes_with(mark, each.weight)
  }

  claim every each in result {
    @collection.items_with(each.term) > @examples.items_with(each.term)
      and identical(each.weight, @examples.shift(each.term, @options))
  }

  claim result.all_distinct(each => each.term)
  claim every term, _ in @examples.with_mark(mark) {
    if goes_with(mark, @examples.shift(term, @options)) and @allows(term) { has_term(result, term) }
  }

  group = @examples.with_mark(mark)
  var learned = List<QueryTerm>()
  for term, _ in group {
    invariant learned.all_distinct(each => each.term)
    invariant every each in learned { not _rest.has(each.term) }
    invariant every done, _ in group {
      if not _rest.has(done) and goes_with(mark, @examples.shift(done, @options)) {
        not @allows(done) or has_term(learned, done)
      }
    }

    weight = @examples.shift(term, @options)
    if goes_with(mark, weight) and @allows(term) {
      learned.push(QueryTerm { term, weight, is_own: false })
    }
  }

  learned
}

// Only a like can give a term a positive weight, and only a dislike a negative one.
fn goes_with(mark: Mark, weight: F64) -> Bool {
  match mark {
    :liked => weight > 0.0
    :disliked => weight < 0.0
  }
}

// The centroids of the two groups of marked items.
type Examples { liked: Map<Text, Evidence>, disliked: Map<Text, Evidence> }

fn Examples.of(collection: Collection, feedback: Feedback) -> Examples fails UnknownItem {
  claim fails == (feedback.liked + feedback.disliked).any(id => not collection.has(id))
  claim if succeeds {
    every term: Text {
      result.liked.has(term) == is_in_any(collection, feedback.liked, term)
        and result.disliked.has(term) == is_in_any(collection, feedback.disliked, term)
    }
  }

  claim if succeeds {
    every term: Text {
      identical(centroid_weight(result.liked, term), mean_weight(collection, feedback.liked, term))
        and identical(
          centroid_weight(result.disliked, term),
          mean_weight(collection, feedback.disliked, term),
        )
    }
  }

  claim if succeeds {
    every term: Text {
      (collection.items_with(term) > result.items_with(term))
        == is_in_unmarked_item(collection, feedback, term)
    }
  }

  spec marked = feedback.liked + feedback.disliked
  prove every term: Text {
    (collection.items_with(term) > marked.count(id => collection.has_term(id, term)))
      == is_in_unmarked_item(collection, feedback, term)
  } by {
    count_shows_another_item(collection, marked, term)
  }

  Examples {
    liked: centroid(collection, feedback.liked),
    disliked: centroid(collection, feedback.disliked),
  }
}

fn Examples.with_mark(self, mark: Mark) -> read Map<Text, Evidence> {
  match mark {
    :liked => @liked
    :disliked => @disliked
  }
}

// Returns how far the examples move a term's weight.
fn Examples.shift(self, term: Str, options: Options) -> F64 {
  toward = options.liked_pull * (@liked.get(term)?.weight else 0.0)
  away = options.disliked_pull * (@disliked.get(term)?.weight else 0.0)
  if is_rounding_error(toward - away, away) { 0.0 } else { toward - away }
}

// Returns how many of the marked items have the term.
fn Examples.items_with(self, term: Str) -> Int {
  (@liked.get(term)?.examples else 0) + (@disliked.get(term)?.examples else 0)
}

fn strongest(take terms: List<QueryTerm>, limit: Size) -> List<QueryTerm> {
  proved require is_well_formed(terms)

  claim result.size <= limit and is_well_formed(result)
  claim every each in result { is_among(each, old terms) }
  claim every each in old terms { is_kept_or_outweighed(each, result, limit) }

  terms.sort_by(each => (-each.weight.abs(), each.term[..]))
  terms.truncate(limit)
  terms
}

// The claims above are written in terms of these definitions.

// Returns a term's weight before any feedback, which is 0 unless it's one of the user's own.
spec fn starting_weight(collection: Collection, feedback: Feedback, term: Str) -> F64 {
  starting_weights(collection, feedback.starting_query).get(term) else 0.0
}

spec fn is_within_limits(collection: Collection, term: Str, options: Options) -> Bool {
  items = collection.items_with(term)
  items >= options.min_items and F64(items) / F64(collection.size()) <= options.max_share
}

spec fn may_learn(collection: Collection, feedback: Feedback, term: Str, options: Options) -> Bool {
  not feedback.starting_query.has(term)
    and not options.blocked_terms.has(term)
    and is_within_limits(collection, term, options)
    and is_in_unmarked_item(collection, feedback, term)
}

spec fn is_in_any(collection: Collection, ids: [Text], term: Str) -> Bool {
  ids.any(id => collection.item_has(id, term))
}

spec fn is_in_unmarked_item(collection: Collection, feedback: Feedback, term: Str) -> Bool {
  any id: Text {
    collection.item_has(id, term) and feedback.mark_of(id) is none
  }
}

// Returns how far the marks move a term's weight, by Rocchio's formula. Pulls that agree to one
// part in a billion cancel.
spec fn shift_of(collection: Collection, feedback: Feedback, term: Str, options: Options) -> F64 {
  spec is_liked = is_in_any(collection, feedback.liked, term)
  spec is_disliked = is_in_any(collection, feedback.disliked, term)

  claim -4e50 <= result <= 4e50
  claim (is_liked or result <= 0.0) and (is_disliked or result >= 0.0)

  // A mark that nothing opposes has an effect, unless its pull is so weak that it may round to 0.
  claim if is_liked and not is_disliked and options.liked_pull >= 1e-9 { result > 0.0 }
  claim if is_disliked and not is_liked and options.disliked_pull >= 1e-9 { result < 0.0 }

  proof mean_is_in_range(collection, feedback.liked, term)
  proof mean_is_in_range(collection, feedback.disliked, term)

  toward = options.liked_pull * mean_weight(collection, feedback.liked, term)
  away = options.disliked_pull * mean_weight(collection, feedback.disliked, term)
  if (toward - away).abs() <= 1e-9 * away { 0.0 } else { toward - away }
}

// Whether no term comes twice, and each weight is a number that's far from overflowing.
pub spec fn is_well_formed(query: [QueryTerm]) -> Bool {
  query.all_distinct(each => each.term) and every each in query { -1e51 <= each.weight <= 1e51 }
}

// Terms whose weights tie go in byte order.
spec fn is_highest_first(query: [QueryTerm]) -> Bool {
  every j in 0..query.size {
    every i in 0..j {
      query[i].weight > query[j].weight
        or (query[i].weight == query[j].weight and query[i].term < query[j].term)
    }
  }
}

// Whether a term that feedback gives this weight is in the query, or else the query has all the
// terms of that sign that the options allow, and each of them is stronger.
spec fn is_kept_or_beaten(term: Str, weight: F64, query: [QueryTerm], options: Options) -> Bool {
  if has_term(query, term) { return true }
  if weight > 0.0 {
    query.count(is_added) == options.max_added_terms
      and every each in query { not is_added(each) or outweighs(each, term, weight) }
  } else if weight < 0.0 {
    query.count(is_avoided) == options.max_avoided_terms
      and every each in query { not is_avoided(each) or outweighs(each, term, weight) }
  } else {
    weight == 0.0
  }
}

// The same, for a list of terms that all have one sign.
spec fn is_kept_or_outweighed(term: QueryTerm, kept: [QueryTerm], limit: Int) -> Bool {
  has_term(kept, term.term)
    or (kept.size == limit and every each in kept { outweighs(each, term.term, term.weight) })
}

spec fn outweighs(each: QueryTerm, term: Str, weight: F64) -> Bool {
  each.weight.abs() > weight.abs() or (each.weight.abs() == weight.abs() and each.term < term)
}

spec fn is_added(each: QueryTerm) -> Bool { not each.is_own and each.weight > 0.0 }

spec fn is_avoided(each: QueryTerm) -> Bool { not each.is_own and not each.weight > 0.0 }

spec fn has_term(query: [QueryTerm], term: Str) -> Bool { query.any(each => each.term == term) }

spec fn is_among(term: QueryTerm, terms: [QueryTerm]) -> Bool {
  terms.any(other => identical(other, term))
}
