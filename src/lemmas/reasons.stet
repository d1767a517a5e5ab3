// Lemmas for the claims about reasons.

part of reasons

proof fn parts_are_true(collection: Collection, query: [QueryTerm], id: Str) {
  require is_well_formed(query)

  claim are_true(parts_of_score(collection, query, id), collection, query, id)

  if query.last() is some(last) {
    parts_are_true(collection, query[..query.size - 1], id)
    if collection.item_weight(id, last.term) is some(weight) {
      product_is_a_part(last.weight, weight)
    }
  }
}

// Going through just the terms that an item has gives the same reasons as trying them all.
proof fn entries_give_the_parts(
  collection: Collection,
  query: [QueryTerm],
  id: Str,
  entries: [PlacedEntry],
  reasons: [Reason],
) {
  require are_entries_for(entries, collection, query, id), reasons.size == entries.size
  require every at, entry in entries {
    reasons[at].term == query[entry.place].term
      and identical(reasons[at].contribution, query[entry.place].weight * entry.weight)
  }

  claim identical(reasons, parts_of_score(collection, query, id))

  if query.last() is some(last) {
    earlier = query[..query.size - 1]
    if collection.item_weight(id, last.term) is none {
      entries_give_the_parts(collection, earlier, id, entries, reasons)
    } else {
      rest = entries.size - 1
      prove rest >= 0 and entries[rest].place == query.size - 1
      entries_give_the_parts(collection, earlier, id, entries[..rest], reasons[..rest])
    }
  }
}

// A term with a positive weight gives a reason in the item's favor.
pub proof fn reason_is_in_favor(
  reasons: [Reason],
  collection: Collection,
  query: [QueryTerm],
  id: Str,
) {
  require explains(reasons, collection, query, id)

  claim every reason in reasons {
    query.any(
      each => each.term == reason.term and (each.weight < 1e-50 or reason.contribution > 0.0)
    )
  }

  // Without this step an importer's search reaches its limit, though the package's own doesn't.
  prove every reason in reasons {
    every each in query {
      if is_reason_for(reason, each, collection, id) {
        each.weight < 1e-50 or reason.contribution > 0.0
      }
    }
  }
}
