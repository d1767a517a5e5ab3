// Finds the unmarked items that match a query best, and says why.

part lemmas/ranking

import ./collection { Collection, PlacedEntry, Places }
import ./feedback { Feedback }
import ./query { QueryTerm, is_well_formed }
import ./scores { is_match, is_part_of, product_is_a_part, score_of, unmarked_scores }

must not panic

// The part of an item's score that's due to one term. It's negative for a term that the query
// avoids.
pub data Reason { term: Text, contribution: F64 }

// The score is positive. There's a reason for each term of the query that the item has, from the
// highest contribution to the lowest, and apart from rounding they add up to the score.
pub data Recommendation { id: Text, score: F64, reasons: List<Reason> }

internal data Candidate { position: Size, score: F64 }

pub fn best_matches(
  collection: Collection,
  query: [QueryTerm],
  feedback: Feedback,
  limit: Size,
) -> List<Recommendation> {
  claim result.size <= limit
  claim every item in result {
    collection.has(item.id) and feedback.mark_of(item.id) is none
  }

  claim every item in result { item.score > 0.0 and is_match(collection, query, item.id) }

  // As a `proved require`, this condition would make each importer prove the whole package again.
  claim if is_well_formed(query) {
    every item in result { explains(item.reasons, collection, query, item.id) }
  }

  claim every item in result { identical(item.score, score_of(collection, query, item.id)) }
  claim is_ranked(result, collection, query)
  claim every id: Text {
    if feedback.mark_of(id) is none and is_match(collection, query, id) {
      is_listed_or_beaten(id, result, limit, collection, query)
    }
  }

  // Marked items are ruled out before the best are chosen, so that they don't use up the limit.
  candidates = best_candidates(unmarked_scores(collection, query, feedback), limit)
  places = places_of(collection, query)
  items = candidates.map(best => explained(collection, query, places, best))

  prove every rank, item in items {
    collection.position_of(item.id) == candidates[rank].position
      and identical(score_of(collection, query, item.id), candidates[rank].score)
  }

  items
}

// Returns the highest of the positive scores, best first.
internal fn best_candidates(scores: [F64], limit: Size) -> List<Candidate> {
  claim result.size <= limit
  claim every best in result {
    best.position < scores.size
      and identical(best.score, scores[best.position])
      and best.score > 0.0
  }

  claim every j in 0..result.size {
    every i in 0..j { is_worse(result[j], result[i]) }
  }

  claim has_the_best(result, scores, limit)

  var kept = Heap<Candidate>()
  for position, score in scores {
    invariant kept.size <= limit and is_heap(kept.items(), is_worse)
    invariant every each in kept.items() {
      each.position < position and identical(each.score, scores[each.position]) and each.score > 0.0
    }

    invariant kept.items().all_distinct(each => each.position)
    invariant has_the_best(kept.items(), scores[..position], limit)

    proof heap_root_is_minimum(kept.items(), is_worse)
    if not score > 0.0 { continue }
    candidate = Candidate { position, score }
    if kept.size < limit {
      kept.push(candidate, is_worse)
    } else if kept.peek() is some(worst) and is_worse(worst, candidate) {
      kept.replace_first(candidate, is_worse)
    }
  }

  var best = kept.into_list()
  best.sort_with((a, b) => is_worse(b, a))
  best
}

// Of two items that tie, the one that was added later is worse.
fn is_worse(a: Candidate, b: Candidate) -> Bool {
  a.score < b.score or (a.score == b.score and a.position > b.position)
}

// Looks up the query's terms once, for all the items that are to be explained.
internal fn places_of(collection: Collection, query: [QueryTerm]) -> Places {
  claim are_places(result, collection, query)

  var places = Places()
  for place, each in query {
    invariant are_places(places, collection, query[..place])

    if collection.position_of_term(each.term) is some(term) { places[term] = place }
  }

  places
}

internal fn explained(
  collection: Collection,
  query: [QueryTerm],
  places: Places,
  candidate: Candidate,
) -> Recommendation {
  proved require candidate.position < collection.size() and are_places(places, collection, query)

  claim result.id == collection.id_at(candidate.position)
    and identical(result.score, candidate.score)
  claim if is_well_formed(query) { explains(result.reasons, collection, query, result.id) }

  id = collection.id_at(candidate.position)
  reasons = reasons_for(collection, query, places, candidate.position)
  Recommendation { id, score: candidate.score, reasons }
}

fn reasons_for(
  collection: Collection,
  query: [QueryTerm],
  places: Places,
  position: Size,
) -> List<Reason> {
  proved require position < collection.size() and are_places(places, collection, query)

  spec id = collection.id_at(position)

  claim if is_well_formed(query) { explains(result, collection, query, id) }

  reasons = parts_for(collection, query, places, position)
  prove if is_well_formed(query) { are_true(reasons, collection, query, id) } by {
    parts_are_true(collection, query, id)
  }

  prove if is_well_formed(query) {
    every reason in reasons { not reason.contribution.is_nan() }
  }

  // The sort is stable, so ties stay in the query's order.
  sorted = highest_first(reasons)
  prove if is_well_formed(query) { are_true(sorted, collection, query, id) }
  sorted
}

fn highest_first(take reasons: List<Reason>) -> List<Reason> {
  claim is_permutation(result, old reasons)
  claim if every reason in old reasons { not reason.contribution.is_nan() } {
    every j in 0..result.size {
      every i in 0..j { result[i].contribution >= result[j].contribution }
    }
  }

  reasons.sort_by(reason => -reason.contribution)
  reasons
}

// Returns an item's reasons in the query's order.
fn parts_for(
  collection: Collection,
  query: [QueryTerm],
  places: Places,
  position: Size,
) -> List<Reason> {
  proved require position < collection.size() and are_places(places, collection, query)

  spec id = collection.id_at(position)

  claim if is_well_formed(query) { identical(result[..], parts_of_score(collection, query, id)) }

  var entries = collection.entries_for(position, places)
  prove every entry in entries {
    entry.place < query.size and collection.position_of_term(query[entry.place].term) == entry.term
  }

  prove entries.all_distinct(entry => entry.place)

  entries.sort_by(entry => entry.place)

  // These are the terms that trying each of the query's would find, and in the same order.
  prove if is_well_formed(query) { are_entries_for(entries, collection, query, id) }
  reasons = entries.map(entry => {
    each = query[entry.place]
    Reason { term: each.term, contribution: each.weight * entry.weight }
  })

  prove if is_well_formed(query) {
    identical(reasons[..], parts_of_score(collection, query, id))
  } by {
    entries_give_the_parts(collection, query, id, entries, reasons)
  }

  reasons
}

// The claims above are written in terms of these definitions.

// Whether item `a` matches better than `b`, or just as well and was added first.
pub spec fn ranks_above(a: Str, b: Str, collection: Collection, query: [QueryTerm]) -> Bool {
  (score_a, score_b) = (score_of(collection, query, a), score_of(collection, query, b))
  position_a = collection.position_of(a) else return false
  position_b = collection.position_of(b) else return false
  score_a > score_b or (score_a == score_b and position_a < position_b)
}

pub spec fn is_ranked(items: [Recommendation], collection: Collection, query: [QueryTerm]) -> Bool {
  every j in 0..items.size {
    every i in 0..j { ranks_above(items[i].id, items[j].id, collection, query) }
  }
}

// Whether an item is in the list, or else the list is full of items that rank above it.
pub spec fn is_listed_or_beaten(
  id: Str,
  items: [Recommendation],
  limit: Int,
  collection: Collection,
  query: [QueryTerm],
) -> Bool {
  items.any(item => item.id == id)
    or (items.size == limit and every item in items { ranks_above(item.id, id, collection, query) })
}

// Whether `places` has just those of the query's terms that some item has, each with a place
// where the query has it.
internal spec fn are_places(places: Places, collection: Collection, query: [QueryTerm]) -> Bool {
  (every term, place in places {
    place < query.size and collection.position_of_term(query[place].term) == term
  })
    and every each in query {
      if collection.position_of_term(each.term) is some(term) { places.has(term) }
    }
}

// Whether they're an item's entries for just those of the query's terms that it has, in order.
spec fn are_entries_for(
  entries: [PlacedEntry],
  collection: Collection,
  query: [QueryTerm],
  id: Str,
) -> Bool {
  (every j in 0..entries.size {
    every i in 0..j { entries[i].place < entries[j].place }
  })
    and (every entry in entries {
      entry.place < query.size
        and identical(collection.item_weight(id, query[entry.place].term), entry.weight)
    })
    and every place, each in query {
      collection.item_weight(id, each.term) is none or entries.any(entry => entry.place == place)
    }
}

// Whether each positive score has been kept, or else `limit` better ones have.
spec fn has_the_best(kept: [Candidate], scores: [F64], limit: Int) -> Bool {
  every position, score in scores {
    if score > 0.0 and not kept.any(each => each.position == position) {
      kept.size == limit and every each in kept {
        each.score > score or (each.score == score and each.position < position)
      }
    }
  }
}

// Whether the reasons are true, go from the highest contribution to the lowest, and add up to the
// score. Rounding depends on the order, so they're added in the query's.
pub spec fn explains(
  reasons: [Reason],
  collection: Collection,
  query: [QueryTerm],
  id: Str,
) -> Bool {
  parts = parts_of_score(collection, query, id)
  are_true(reasons, collection, query, id)
    and (every j in 0..reasons.size {
      every i in 0..j { reasons[i].contribution >= reasons[j].contribution }
    })
    and is_permutation(reasons, parts)
    and identical(parts.sum(part => part.contribution), score_of(collection, query, id))
}

// Whether there's one reason for each of the query's terms that the item has, and no other.
spec fn are_true(reasons: [Reason], collection: Collection, query: [QueryTerm], id: Str) -> Bool {
  reasons.all_distinct(reason => reason.term)
    and (every reason in reasons {
      query.any(each => is_reason_for(reason, each, collection, id))
    })
    and every each in query {
      not collection.has_term(id, each.term) or reasons.any(reason => reason.term == each.term)
    }
}

spec fn is_reason_for(reason: Reason, each: QueryTerm, collection: Collection, id: Str) -> Bool {
  reason.term == each.term
    and collection.item_weight(id, each.term) is some(weight)
    and reason.contribution == each.weight * weight
    and is_part_of(reason.contribution, each.weight)
}

// Returns the reasons in the query's order.
spec fn parts_of_score(collection: Collection, query: [QueryTerm], id: Str) -> [Reason] {
  claim identical(result.sum(part => part.contribution), score_of(collection, query, id))

  last = query.last() else return []
  earlier = parts_of_score(collection, query[..query.size - 1], id)
  weight = collection.item_weight(id, last.term) else return earlier
  earlier + [Reason { term: last.term, contribution: last.weight * weight }]
}
