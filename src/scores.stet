// Scores every item against a query, and finds which are matches.

part lemmas/scores

import ./collection { Collection, is_item_weight, with_part }
import ./feedback { Feedback }
import ./query { QueryTerm, is_well_formed }
import ./rounding { is_rounding_error }

must not panic

// Returns each item's score, by position, but 0 for one that's marked or whose reasons cancel. So
// the positive ones are the matches.
internal fn unmarked_scores(
  collection: Collection,
  query: [QueryTerm],
  feedback: Feedback,
) -> List<F64> {
  claim result.size == collection.size()
  claim every position, score in result {
    id = collection.id_at(position)
    (score > 0.0) == (feedback.mark_of(id) is none and is_match(collection, query, id))
  }

  claim every position, score in result {
    if score > 0.0 {
      identical(score, score_of(collection, query, collection.id_at(position)))
    }
  }

  var scores = all_scores(collection, query)
  clear_canceled(all_scores(collection, query.filter(counts_against)), edit scores)
  rule_out(collection, feedback.liked + feedback.disliked, edit scores)
  scores
}

// Returns each item's score, by position.
fn all_scores(collection: Collection, query: [QueryTerm]) -> List<F64> {
  claim result.size == collection.size()
  claim every position, score in result {
    identical(score, score_of(collection, query, collection.id_at(position)))
  }

  var scores = List.filled(collection.size(), 0.0)
  for each in query { collection.add_scores(each.term, each.weight, edit scores) }

  scores
}

fn counts_against(each: QueryTerm) -> Bool { each.weight < 0.0 }

// Sets an item's score to 0 if its reasons cancel. `against` has the total of its negative ones.
fn clear_canceled(against: [F64], edit scores: [F64]) {
  require against.size == scores.size

  claim every position, score in scores {
    before = (old scores)[position]
    identical(score, if is_rounding_error(before, -against[position]) { 0.0 } else { before })
  }

  for position, edit score in scores {
    if is_rounding_error(score, -against[position]) { score = 0.0 }
  }
}

fn rule_out(collection: Collection, ids: [Text], edit scores: [F64]) {
  proved require scores.size == collection.size()

  claim every position, score in scores {
    identical(score, if ids.has(collection.id_at(position)) { 0.0 } else { (old scores)[position] })
  }

  for id in ids {
    if collection.position_of(id) is some(position) { scores[position] = 0.0 }
  }
}

// The claims above are written in terms of these definitions.

// Returns how well an item matches: the dot product of its weights and the query's, added up in the
// query's order.
pub spec fn score_of(collection: Collection, query: [QueryTerm], id: Str) -> F64 {
  claim result == 0.0 or query.any(each => collection.item_has(id, each.term))

  last = query.last() else return 0.0
  earlier = score_of(collection, query[..query.size - 1], id)
  with_part(earlier, last.weight, collection.item_weight(id, last.term))
}

// Whether an item's score is positive, by more than a billionth of what counts against it.
pub spec fn is_match(collection: Collection, query: [QueryTerm], id: Str) -> Bool {
  score = score_of(collection, query, id)
  against = score_of(collection, query.filter(each => each.weight < 0.0), id)
  score > 0.0 and not score <= 1e-9 * -against
}

// Whether a contribution is between 0 and its term's weight, with room for rounding. It's only 0 if
// the weight is so small that it may have underflowed.
internal spec fn is_part_of(contribution: F64, weight: F64) -> Bool {
  (0.0 <= contribution <= 1.00001 * weight or 1.00001 * weight <= contribution <= 0.0)
    and (contribution != 0.0 or weight.abs() < 1e-50)
}
