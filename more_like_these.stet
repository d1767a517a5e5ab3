// Builds a short weighted query from liked and disliked examples, and recommends similar items with
// the terms that are responsible.

pub module

import ./src/collection as collections
import ./src/copies
import ./src/feedback as marks
import ./src/folding
import ./src/query as queries
import ./src/ranking
import ./src/reasons
import ./src/scores
import ./src/share

must not panic
must terminate

pub type Collection = collections.Collection
pub type AddError = collections.AddError
pub type UnknownItem = collections.UnknownItem
pub type Feedback = marks.Feedback
pub type Mark = marks.Mark
pub type Options = queries.Options
pub type Pull = queries.Pull
pub type Share = share.Share
pub type QueryTerm = queries.QueryTerm
pub type Recommendation = reasons.Recommendation
pub type Reason = reasons.Reason
pub type Group = folding.Group
pub type FoldedCopy = folding.FoldedCopy
pub type NearCopy = copies.NearCopy

const default_threshold = 0.8

// Returns the query that the feedback leads to, from the highest weight to the lowest. It fails if
// a marked item isn't in the collection.
pub fn build_query(
  collection: Collection,
  feedback: Feedback,
  options: Options = Options {},
) -> List<QueryTerm> fails UnknownItem {
  claim fails == (feedback.liked + feedback.disliked).any(id => not collection.has(id))
  claim if succeeds {
    identical(result, queries.build(collection, feedback, options))
  }

  queries.build(collection, feedback, options)
}

// Returns up to `limit` unmarked items that match the query of `build_query`, best first. It fails
// if a marked item isn't in the collection.
pub fn recommend(
  collection: Collection,
  feedback: Feedback,
  limit: Size = 10,
  options: Options = Options {},
) -> List<Recommendation> fails UnknownItem {
  claim fails == (feedback.liked + feedback.disliked).any(id => not collection.has(id))
  claim if succeeds { result.size <= limit }
  claim if succeeds {
    every item in result {
      collection.has(item.id) and feedback.mark_of(item.id) is none
    }
  }

  spec query = build_query(collection, feedback, options)

  // No item comes twice, and the best come first.
  claim if succeeds { result.all_distinct(item => item.id) }
  claim if succeeds { ranking.is_ranked(result, collection, query) }

  // An unmarked item that matches is only left out if the list is full of better ones.
  claim if succeeds {
    every id: Text {
      if feedback.mark_of(id) is none and scores.is_match(collection, query, id) {
        ranking.is_listed_or_beaten(id, result, limit, collection, query)
      }
    }
  }

  claim if succeeds {
    every item in result {
      item.score > 0.0 and item.score == scores.score_of(collection, query, item.id)
    }
  }

  // An item whose reasons cancel isn't recommended, however they round.
  claim if succeeds {
    every item in result { scores.is_match(collection, query, item.id) }
  }

  claim if succeeds {
    every item in result { reasons.explains(item.reasons, collection, query, item.id) }
  }

  // No item is silently dropped because its score is NaN.
  claim if succeeds {
    every id: Text { not scores.score_of(collection, query, id).is_nan() }
  }

  // The user's own terms always count in an item's favor.
  claim if succeeds {
    every item in result {
      every reason in item.reasons {
        if feedback.starting_query.has(reason.term) { reason.contribution > 0.0 }
      }
    }
  }

  // A blocked term is never a reason, unless it's one of the user's own.
  claim if succeeds {
    every item in result { has_no_blocked_reason(item, feedback, options) }
  }

  // With nothing disliked and room in the list, every unmarked item with an own term is found.
  claim if succeeds and feedback.disliked.is_empty() and result.size < limit {
    every id: Text {
      if feedback.mark_of(id) is none
          and feedback.starting_query.any(term => collection.has_term(id, term)) {
        result.any(item => item.id == id)
      }
    }
  }

  terms = build_query(collection, feedback, options)
  prove every id: Text { not scores.score_of(collection, terms, id).is_nan() } by {
    scores.score_is_a_number(collection, terms, id)
  }

  prove every id: Text {
    if feedback.disliked.is_empty()
        and feedback.starting_query.any(term => collection.has_term(id, term)) {
      scores.is_match(collection, terms, id)
    }
  } by {
    scores.one_term_is_enough(collection, terms, id)
  }

  items = ranking.best_matches(collection, terms, feedback, limit)
  prove every item in items {
    every reason in item.reasons {
      if feedback.starting_query.has(reason.term) { reason.contribution > 0.0 }
    }
  } by {
    reasons.reason_is_in_favor(item.reasons, collection, terms, item.id)
  }

  items
}

// Returns up to `limit` of the items that `recommend` could, best first, each with its near copies
// folded under it. Near copies of marked items are left out. It fails if a marked item isn't in the
// collection.
pub fn recommend_folded(
  collection: Collection,
  feedback: Feedback,
  limit: Size = 10,
  options: Options = Options {},
  threshold: Share = default_threshold,
) -> List<Group> fails UnknownItem {
  claim fails == (feedback.liked + feedback.disliked).any(id => not collection.has(id))
  claim if succeeds { result.size <= limit }

  spec query = build_query(collection, feedback, options)
  spec request = folding.Request { collection, query, feedback, threshold }

  claim if succeeds { request.is_folded(result, limit) }
  claim if succeeds { request.has_no_listed_copies(result) }
  claim if succeeds { request.hides_what_is_marked(result) }
  claim if succeeds { request.loses_nothing(result, limit) }
  claim if succeeds { folding.has_no_item_twice(result) }
  claim if succeeds {
    every group in result {
      reasons.explains(group.item.reasons, collection, query, group.item.id)
        and every each in group.copies {
          reasons.explains(each.item.reasons, collection, query, each.item.id)
        }
    }
  }

  claim if succeeds {
    every group in result {
      has_no_blocked_reason(group.item, feedback, options)
        and every each in group.copies { has_no_blocked_reason(each.item, feedback, options) }
    }
  }

  terms = build_query(collection, feedback, options)
  groups = folding.best_groups(collection, terms, feedback, limit, threshold)
  proof folding.folding_does_no_harm(
    folding.Request { collection, query: terms, feedback, threshold },
    groups,
    limit,
  )
  groups
}

// Returns the other items that share a term with this one and whose likeness to it is at least
// `threshold`, most alike first. It fails if the item isn't in the collection.
pub fn near_copies(
  collection: Collection,
  id: Str,
  threshold: Share = default_threshold,
) -> List<NearCopy> fails UnknownItem {
  claim fails == not collection.has(id)
  claim if succeeds { copies.are_all_copies(result, collection, id, threshold) }
  claim if succeeds { copies.is_most_alike_first(result, collection) }
  claim if succeeds { result.all_distinct(each => each.id) }

  copies.most_alike(collection, id, threshold)
}

spec fn has_no_blocked_reason(item: Recommendation, feedback: Feedback, options: Options) -> Bool {
  every reason in item.reasons {
    feedback.starting_query.has(reason.term) or not options.blocked_terms.has(reason.term)
  }
}
