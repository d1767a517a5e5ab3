// Lemmas for the claims about scores.

part of scores

internal proof fn product_is_a_part(query_weight: F64, item_weight: F64) {
  require -1e51 <= query_weight <= 1e51, is_item_weight(item_weight)

  claim is_part_of(query_weight * item_weight, query_weight)
}

pub proof fn score_is_a_number(collection: Collection, query: [QueryTerm], id: Str) {
  require is_well_formed(query)

  claim not score_of(collection, query, id).is_nan()

  if query.last() is some(last) {
    score_is_a_number(collection, query[..query.size - 1], id)
    if collection.item_weight(id, last.term) is some(weight) {
      prove -2e51 <= last.weight * weight <= 2e51
    }
  }
}

// If no term counts against an item, then one in its favor is enough.
pub proof fn one_term_is_enough(collection: Collection, query: [QueryTerm], id: Str) {
  require is_well_formed(query), every each in query { each.weight >= 0.0 }

  claim score_of(collection, query, id) >= 0.0
  claim if query.any(each => each.weight >= 1e-50 and collection.item_has(id, each.term)) {
    score_of(collection, query, id) > 0.0
  }

  if query.last() is some(last) {
    one_term_is_enough(collection, query[..query.size - 1], id)
    if collection.item_weight(id, last.term) is some(weight) {
      product_is_a_part(last.weight, weight)
    }
  }
}
