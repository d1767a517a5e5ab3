// Finds the unmarked items that match a query best, and says why.

import sorted
import ./collection { Collection }
import ./feedback { Feedback }
import ./query { QueryTerm }

must only panic explicitly

// The part of an item's score that's due to one term. It's negative for a term that the query
// avoids.
pub data Reason { term: Text, contribution: F64 }

// The score is positive. There's a reason for each term of the query that the item has, from the
// highest contribution to the lowest, and apart from rounding they add up to the score.
pub data Recommendation { id: Text, score: F64, reasons: List<Reason> }

type Candidate { position: Size, score: F64 }

pub fn best_matches(
  collection: Collection,
  query: [QueryTerm],
  feedback: Feedback,
  limit: Size,
) -> List<Recommendation> {
  var scores = List.filled(collection.size(), 0.0)
  for each in query { collection.add_scores(each.term, each.weight, edit scores) }

  // Marked items are ruled out before the best are chosen, so that they don't use up the limit.
  for id in feedback.liked + feedback.disliked {
    if collection.position_of(id) is some(position) { scores[position] = 0.0 }
  }

  var candidates = List<Candidate>()
  for position, score in scores {
    if score > 0.0 { candidates.push(Candidate { position, score }) }
  }

  sorted.smallest(candidates, limit, is_better).map(best => {
    id = collection.id_at(best.position)
    Recommendation { id, score: best.score, reasons: reasons_for(collection, query, id) }
  })
}

// Of two items that tie, the one that was added first is better.
fn is_better(a: Candidate, b: Candidate) -> Bool {
  a.score > b.score or (a.score == b.score and a.position < b.position)
}

fn reasons_for(collection: Collection, query: [QueryTerm], id: Str) -> List<Reason> {
  var reasons = List<Reason>()
  for each in query {
    if collection.weight_in(id, each.term) is some(weight) {
      reasons.push(Reason { term: each.term, contribution: each.weight * weight })
    }
  }

  reasons.sorted_by(reason => -reason.contribution)
}
