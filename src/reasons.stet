// Says why an item matches a query, by giving the part of its score that's due to each term.

part lemmas/reasons

import ./collection { Collection, entry_weight, find_item_weight }
import ./query { QueryTerm, is_well_formed }
import ./scores { is_part_of, product_is_a_part, score_of }

must not panic

// The part of an item's score that's due to one term. It's negative for a term that the query
// avoids.
pub data Reason { term: Text, contribution: F64 }

// The score is positive. There's a reason for each term of the query that the item has, from the
// highest contribution to the lowest, and apart from rounding they add up to the score.
pub data Recommendation { id: Text, score: F64, reasons: List<Reason> }

// A query whose terms have been looked up once, for all the items that are to be explained.
internal type Explainer {
  pub readonly collection: read Collection,
  pub readonly query: [QueryTerm],
  places: Places,
}
  claim are_places(@places, @collection, @query)

// For each term of a query that some item has, the term's position and its place in the query.
type Places = Map<Size, Size>

// One term of an item, with its place in the query.
data PlacedEntry { term: Size, weight: F64, place: Size }

internal fn Explainer.new(collection: Collection, query: [QueryTerm]) -> Explainer {
  claim identical(result.collection, collection) and identical(result.query, query)

  var places = Places()
  for place, each in query {
    invariant are_places(places, collection, query[..place])

    if collection.position_of_term(each.term) is some(term) { places[term] = place }
  }

  Explainer { collection, query, places }
}

// Returns the item at a position, with the score that it's given and its reasons.
internal fn Explainer.explain(self, position: Size, score: F64) -> Recommendation {
  require position < @collection.size()

  claim result.id == @collection.id_at(position) and identical(result.score, score)
  claim if is_well_formed(@query) { explains(result.reasons, @collection, @query, result.id) }

  Recommendation { id: @collection.id_at(position), score, reasons: @reasons_for(position) }
}

fn Explainer.reasons_for(self, position: Size) -> List<Reason> {
  require position < @collection.size()

  spec id = @collection.id_at(position)

  claim if is_well_formed(@query) { explains(result, @collection, @query, id) }

  reasons = @parts_for(position)
  prove if is_well_formed(@query) { are_true(reasons, @collection, @query, id) } by {
    parts_are_true(@collection, @query, id)
  }

  // The sort is stable, so ties stay in the query's order.
  sorted = highest_first(reasons)
  prove if is_well_formed(@query) { are_true(sorted, @collection, @query, id) }
  sorted
}

fn highest_first(take reasons: List<Reason>) -> List<Reason> {
  claim is_permutation(result, old reasons)
  claim if every reason in old reasons { not reason.contribution.is_nan() } {
    every j in 0..result.size {
      every i in 0..j { result[i].contribution >= result[j].contribution }
    }
  }

  reasons.sort_by(reason => -reason.contribution)
  reasons
}

// Returns an item's reasons in the query's order.
fn Explainer.parts_for(self, position: Size) -> List<Reason> {
  require position < @collection.size()

  spec id = @collection.id_at(position)

  claim if is_well_formed(@query) {
    identical(result[..], parts_of_score(@collection, @query, id))
  }

  var entries = @entries_for(position)
  prove every entry in entries {
    entry.place < @query.size
      and @collection.position_of_term(@query[entry.place].term) == entry.term
  }

  prove entries.all_distinct(entry => entry.place)

  entries.sort_by(entry => entry.place)

  // These are the terms that trying each of the query's would find, and in the same order.
  prove if is_well_formed(@query) { are_entries_for(entries, @collection, @query, id) }
  reasons = entries.map(entry => {
    each = @query[entry.place]
    Reason { term: each.term, contribution: each.weight * entry.weight }
  })

  prove if is_well_formed(@query) {
    identical(reasons[..], parts_of_score(@collection, @query, id))
  } by {
    entries_give_the_parts(@collection, @query, id, entries, reasons)
  }

  reasons
}

// Returns those of the query's terms that the item at a position has, in no set order. It goes
// through whichever of the two has fewer terms, since either may have a great many.
fn Explainer.entries_for(self, position: Size) -> List<PlacedEntry> {
  require position < @collection.size()

  claim result.all_distinct(each => each.term)
  claim every each in result {
    @places.get(each.term) == each.place
      and identical(entry_weight(@collection.entries_at(position), each.term), each.weight)
  }

  claim every term, _ in @places {
    entry_weight(@collection.entries_at(position), term) is none
      or result.any(each => each.term == term)
  }

  entries = @collection.entries_at(position)
  var found = List<PlacedEntry>()
  if @places.size <= entries.size {
    for term, place in @places {
      invariant found.all_distinct(each => each.term)
      invariant every each in found { not _rest.has(each.term) }
      invariant every each in found {
        @places.get(each.term) == each.place
          and identical(entry_weight(entries, each.term), each.weight)
      }

      invariant every done, _ in @places {
        _rest.has(done)
          or entry_weight(entries, done) is none
          or found.any(each => each.term == done)
      }

      if find_item_weight(entries, term) is some(weight) {
        found.push(PlacedEntry { term, weight, place })
      }
    }
  } else {
    for at, entry in entries {
      invariant found.all_distinct(each => each.term)
      invariant every each in found { entries[..at].any(done => done.term == each.term) }
      invariant every each in found {
        @places.get(each.term) == each.place
          and identical(entry_weight(entries, each.term), each.weight)
      }

      invariant every done in entries[..at] {
        not @places.has(done.term) or found.any(each => each.term == done.term)
      }

      place = @places.get(entry.term) else continue
      found.push(PlacedEntry { term: entry.term, weight: entry.weight, place })
    }
  }

  found
}

// The claims above are written in terms of these definitions.

// Whether the reasons are true, go from the highest contribution to the lowest, and add up to the
// score. Rounding depends on the order, so they're added in the query's.
pub spec fn explains(
  reasons: [Reason],
  collection: Collection,
  query: [QueryTerm],
  id: Str,
) -> Bool {
  parts = parts_of_score(collection, query, id)
  are_true(reasons, collection, query, id)
    and (every j in 0..reasons.size {
      every i in 0..j { reasons[i].contribution >= reasons[j].contribution }
    })
    and is_permutation(reasons, parts)
    and identical(parts.sum(part => part.contribution), score_of(collection, query, id))
}

// Whether there's one reason for each of the query's terms that the item has, and no other.
spec fn are_true(reasons: [Reason], collection: Collection, query: [QueryTerm], id: Str) -> Bool {
  reasons.all_distinct(reason => reason.term)
    and (every reason in reasons {
      query.any(each => is_reason_for(reason, each, collection, id))
    })
    and every each in query {
      not collection.item_has(id, each.term) or reasons.any(reason => reason.term == each.term)
    }
}

spec fn is_reason_for(reason: Reason, each: QueryTerm, collection: Collection, id: Str) -> Bool {
  reason.term == each.term
    and collection.item_weight(id, each.term) is some(weight)
    and reason.contribution == each.weight * weight
    and is_part_of(reason.contribution, each.weight)
}

// Returns the reasons in the query's order.
spec fn parts_of_score(collection: Collection, query: [QueryTerm], id: Str) -> [Reason] {
  claim identical(result.sum(part => part.contribution), score_of(collection, query, id))

  last = query.last() else return []
  earlier = parts_of_score(collection, query[..query.size - 1], id)
  weight = collection.item_weight(id, last.term) else return earlier
  earlier + [Reason { term: last.term, contribution: last.weight * weight }]
}

// Whether `places` has just those of the query's terms that some item has, each with a place
// where the query has it.
spec fn are_places(places: Places, collection: Collection, query: [QueryTerm]) -> Bool {
  (every term, place in places {
    place < query.size and collection.position_of_term(query[place].term) == term
  })
    and every each in query {
      if collection.position_of_term(each.term) is some(term) { places.has(term) }
    }
}

// Whether they're an item's entries for just those of the query's terms that it has, in order.
spec fn are_entries_for(
  entries: [PlacedEntry],
  collection: Collection,
  query: [QueryTerm],
  id: Str,
) -> Bool {
  (every j in 0..entries.size {
    every i in 0..j { entries[i].place < entries[j].place }
  })
    and (every entry in entries {
      entry.place < query.size
        and identical(collection.item_weight(id, query[entry.place].term), entry.weight)
    })
    and every place, each in query {
      collection.item_weight(id, each.term) is none or entries.any(entry => entry.place == place)
    }
}
