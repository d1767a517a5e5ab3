// Lemmas for the collection's claims.

part of collection

// Counting is enough to tell whether some item outside a group has a term.
internal proof fn count_shows_another_item(collection: Collection, ids: [Text], term: Str) {
  require ids.all_distinct(id => id), fits_in_code(term)

  claim (collection.items_with(term) > ids.count(id => collection.item_has(id, term)))
    == any id: Text { collection.item_has(id, term) and not ids.has(id) }

  inside = ids.filter(id => collection.item_has(id, term))
  holders = collection.ids_with(term)
  pigeonhole(inside, id => id, holders)
  if holders.all(id => ids.has(id)) { pigeonhole(holders, id => id, inside) }
}

spec fn Collection.ids_with(self, term: Str) -> [Text] {
  require fits_in_code(term)

  claim result.size == @items_with(term) and result.all_distinct(id => id)
  claim every id: Text { result.has(id) == @item_has(id, term) }

  postings_of(@terms, term).map(posting => @items.entry_list().get(posting.item)?.key else "")
}

proof fn squares_add_up(weights: [F64]) {
  require weights.size <= 1 << 32, every weight in weights { 1.0 <= weight <= 100.0 }

  spec total = weights.sum(weight => weight * weight)

  claim 0.0 <= total <= 2e4 * F64(weights.size)
  claim every weight in weights { weight * weight <= total }

  if weights.last() is some(last) {
    earlier = weights[..weights.size - 1]
    squares_add_up(earlier)
    one_more_square(earlier.sum(weight => weight * weight), earlier.size, last)
  }
}

proof fn one_more_square(total: F64, count: Int, weight: F64) {
  require 0 <= count < 1 << 32, 0.0 <= total <= 2e4 * F64(count), 1.0 <= weight <= 100.0

  claim total <= total + weight * weight <= 2e4 * F64(count + 1)
  claim weight * weight <= total + weight * weight
}

proof fn root_of_total(weight: F64, total: F64) {
  require 1.0 <= weight <= 100.0, weight * weight <= total <= 1e14

  claim fits_in_length(weight, total.sqrt())
}

proof fn share_of_length(weight: F64, length: F64) {
  require 1.0 <= weight <= 100.0, fits_in_length(weight, length)

  claim is_item_weight(weight / length)
}
