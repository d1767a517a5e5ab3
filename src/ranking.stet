// Finds the unmarked items that match a query best.

import ./collection { Collection }
import ./feedback { Feedback }
import ./query { QueryTerm, is_well_formed }
import ./reasons { Explainer, Recommendation, explains }
import ./scores { is_match, score_of, unmarked_scores }

must not panic

internal data Candidate { position: Size, score: F64 }

pub fn best_matches(
  collection: Collection,
  query: [QueryTerm],
  feedback: Feedback,
  limit: Size,
) -> List<Recommendation> {
  claim result.size <= limit
  claim every item in result {
    collection.has(item.id) and feedback.mark_of(item.id) is none
  }

  claim every item in result { item.score > 0.0 and is_match(collection, query, item.id) }

  // As a `proved require`, this condition would make each importer prove the whole package again.
  claim if is_well_formed(query) {
    every item in result { explains(item.reasons, collection, query, item.id) }
  }

  claim every item in result { identical(item.score, score_of(collection, query, item.id)) }
  claim is_ranked(result, collection, query)
  claim every id: Text {
    if feedback.mark_of(id) is none and is_match(collection, query, id) {
      is_listed_or_beaten(id, result, limit, collection, query)
    }
  }

  // Marked items are ruled out before the best are chosen, so that they don't use up the limit.
  scores = unmarked_scores(collection, query, feedback)
  candidates = best_candidates(scores, limit)
  explainer = Explainer.new(collection, query)
  items = candidates.map(best => explainer.explain(best.position, best.score))

  prove every rank, item in items {
    collection.position_of(item.id) == candidates[rank].position
      and identical(score_of(collection, query, item.id), candidates[rank].score)
  }

  // Without these two steps an importer's search reaches its limit.
  prove every position, score in scores {
    if score > 0.0 {
      is_listed_or_beaten(collection.id_at(position), items, limit, collection, query)
    }
  }

  // So each match is one of the items that the last step was about.
  prove every id: Text {
    if feedback.mark_of(id) is none and is_match(collection, query, id) {
      collection.position_of(id) is some(position)
        and scores[position] > 0.0
        and collection.id_at(position) == id
    }
  }

  items
}

// Returns the highest of the positive scores, best first.
internal fn best_candidates(scores: [F64], limit: Size) -> List<Candidate> {
  claim result.size <= limit
  claim every best in result {
    best.position < scores.size
      and identical(best.score, scores[best.position])
      and best.score > 0.0
  }

  claim every j in 0..result.size {
    every i in 0..j { is_worse(result[j], result[i]) }
  }

  claim has_the_best(result, scores, limit)

  var kept = Heap<Candidate>()
  for position, score in scores {
    invariant kept.size <= limit and is_heap(kept.items(), is_worse)
    invariant every each in kept.items() {
      each.position < position and identical(each.score, scores[each.position]) and each.score > 0.0
    }

    invariant kept.items().all_distinct(each => each.position)
    invariant has_the_best(kept.items(), scores[..position], limit)

    proof heap_root_is_minimum(kept.items(), is_worse)
    if not score > 0.0 { continue }
    candidate = Candidate { position, score }
    if kept.size < limit {
      kept.push(candidate, is_worse)
    } else if kept.peek() is some(worst) and is_worse(worst, candidate) {
      kept.replace_first(candidate, is_worse)
    }
  }

  var best = kept.into_list()
  best.sort_with((a, b) => is_worse(b, a))
  best
}

// Of two items that tie, the one that was added later is worse.
fn is_worse(a: Candidate, b: Candidate) -> Bool {
  a.score < b.score or (a.score == b.score and a.position > b.position)
}

// The claims above are written in terms of these definitions.

// Whether item `a` matches better than `b`, or just as well and was added first.
pub spec fn ranks_above(a: Str, b: Str, collection: Collection, query: [QueryTerm]) -> Bool {
  (score_a, score_b) = (score_of(collection, query, a), score_of(collection, query, b))
  position_a = collection.position_of(a) else return false
  position_b = collection.position_of(b) else return false
  score_a > score_b or (score_a == score_b and position_a < position_b)
}

pub spec fn is_ranked(items: [Recommendation], collection: Collection, query: [QueryTerm]) -> Bool {
  every j in 0..items.size {
    every i in 0..j { ranks_above(items[i].id, items[j].id, collection, query) }
  }
}

// Whether an item is in the list, or else the list is full of items that rank above it.
pub spec fn is_listed_or_beaten(
  id: Str,
  items: [Recommendation],
  limit: Int,
  collection: Collection,
  query: [QueryTerm],
) -> Bool {
  items.any(item => item.id == id)
    or (items.size == limit and every item in items { ranks_above(item.id, id, collection, query) })
}

// Whether each positive score has been kept, or else `limit` better ones have.
spec fn has_the_best(kept: [Candidate], scores: [F64], limit: Int) -> Bool {
  every position, score in scores {
    if score > 0.0 and not kept.any(each => each.position == position) {
      kept.size == limit and every each in kept {
        each.score > score or (each.score == score and each.position < position)
      }
    }
  }
}
