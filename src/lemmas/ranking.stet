// Lemmas for the ranking's claims.

part of ranking

proof fn parts_are_true(collection: Collection, query: [QueryTerm], id: Str) {
  require id.size <= Size.max_items(), is_well_formed(query)

  claim are_true(parts_of_score(collection, query, id), collection, query, id)

  if query.last() is some(last) {
    parts_are_true(collection, query[..query.size - 1], id)
    if collection.item_weight(id, last.term) is some(weight) {
      product_is_a_part(last.weight, weight)
    }
  }
}

// Going through just the terms that an item has gives the same reasons as trying them all.
proof fn entries_give_the_parts(
  collection: Collection,
  query: [QueryTerm],
  id: Str,
  entries: [PlacedEntry],
  reasons: [Reason],
) {
  require are_entries_for(entries, collection, query, id), reasons.size == entries.size
  require every at, entry in entries {
    reasons[at].term == query[entry.place].term
      and identical(reasons[at].contribution, query[entry.place].weight * entry.weight)
  }

  claim identical(reasons, parts_of_score(collection, query, id))

  if query.last() is some(last) {
    earlier = query[..query.size - 1]
    if collection.item_weight(id, last.term) is none {
      entries_give_the_parts(collection, earlier, id, entries, reasons)
    } else {
      rest = entries.size - 1
      prove rest >= 0 and entries[rest].place == query.size - 1
      entries_give_the_parts(collection, earlier, id, entries[..rest], reasons[..rest])
    }
  }
}

proof fn product_is_a_part(query_weight: F64, item_weight: F64) {
  require -1e51 <= query_weight <= 1e51, is_item_weight(item_weight)

  claim is_part_of(query_weight * item_weight, query_weight)
}

pub proof fn score_is_a_number(collection: Collection, query: [QueryTerm], id: Str) {
  require is_well_formed(query)

  claim not score_of(collection, query, id).is_nan()

  if query.last() is some(last) {
    score_is_a_number(collection, query[..query.size - 1], id)
    if collection.item_weight(id, last.term) is some(weight) {
      prove -2e51 <= last.weight * weight <= 2e51
    }
  }
}

// A term with a positive weight gives a reason in the item's favor.
pub proof fn reason_is_in_favor(
  reasons: [Reason],
  collection: Collection,
  query: [QueryTerm],
  id: Str,
) {
  require id.size <= Size.max_items(), explains(reasons, collection, query, id)

  claim every reason in reasons {
    query.any(
      each => each.term == reason.term and (each.weight < 1e-50 or reason.contribution > 0.0)
    )
  }

  // Without this step an importer's search reaches its limit, though the package's own doesn't.
  prove every reason in reasons {
    every each in query {
      if is_reason_for(reason, each, collection, id) {
        each.weight < 1e-50 or reason.contribution > 0.0
      }
    }
  }
}

// If no term counts against an item, then one in its favor is enough.
pub proof fn one_term_is_enough(collection: Collection, query: [QueryTerm], id: Str) {
  require is_well_formed(query), every each in query { each.weight >= 0.0 }
  require id.size <= Size.max_items()

  claim score_of(collection, query, id) >= 0.0
  claim if query.any(each => each.weight >= 1e-50 and collection.has_term(id, each.term)) {
    score_of(collection, query, id) > 0.0
  }

  if query.last() is some(last) {
    one_term_is_enough(collection, query[..query.size - 1], id)
    if collection.item_weight(id, last.term) is some(weight) {
      product_is_a_part(last.weight, weight)
    }
  }
}
