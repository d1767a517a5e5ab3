// The items to recommend from, indexed both by item and by term.
//
// Inside the package, an item or a term is known by its position in the collection's Maps. Nothing
// is ever removed from those, so a position never changes.
//
// An *item weight* is a term's weight in one item. It comes from that item's counts alone, and
// leaves out the term's rarity, which changes as items are added.

part overlaps, lemmas/collection, lemmas/overlaps

import ./logarithm { ln }
import ./share { Share }
import ./strings { fits_in_code }

must not panic

// One term of an item. The weights of an item's terms form a vector of length 1.
internal data Entry { term: Size, weight: F64 }

// One item that has a term. The weight is the same as in that item's Entry.
internal data Posting { item: Size, weight: F64 }

internal data TermWeight { term: Text, weight: F64 }

pub type Collection { items: Map<Text, List<Entry>>, terms: Map<Text, List<Posting>> }
  claim every _, entries in @items {
    every entry in entries { entry.term < @terms.size }
  }
  claim every _, entries in @items { entries.is_sorted_by(entry => entry.term) }
  claim every _, entries in @items { entries.all_distinct(entry => entry.term) }
  claim every _, entries in @items {
    every entry in entries { is_item_weight(entry.weight) }
  }
  claim has_items_below(@terms, @items.size)
  claim every term: Text { frequency(@terms, term) <= @items.size }
  // The two indexes agree. Scores are worked out from one, and reasons from the other.
  claim every term: Text {
    postings_of(@terms, term).all_distinct(posting => posting.item)
  }
  claim every term: Text {
    every item in 0..@items.size {
      identical(
        posted_weight(postings_of(@terms, term), item),
        entry_weight(@items.value_at(item), @terms.position(term)),
      )
    }
  }

pub type AddError = duplicate_id(Text) | negative_count(Text)

AddError is Shown {
  fn text(self) -> Text {
    match self {
      :duplicate_id(id) => "the collection already has an item called \"{id}\""
      :negative_count(term) => "the term \"{term}\" has a negative count"
    }
  }
}

// A mark or a call names an item that isn't in the collection.
pub data UnknownItem { id: Text }

UnknownItem is Shown {
  fn text(self) -> Text { "the collection has no item called \"{@id}\"" }
}

pub fn Collection.new() -> Collection {
  claim result.size() == 0 and every term: Text { result.items_with(term) == 0 }

  Collection { items: Map(), terms: Map() }
}

// Adds an item, given how many times each term occurs in it. A count of 0 is the same as leaving
// the term out. If the item is refused, the collection doesn't change.
pub fn Collection.add(edit self, id: Str, counts: Map<Text, Int>) fails AddError {
  claim fails == ((old self).has(id) or counts.any((_, count) => count < 0))
  claim if fails { identical(self, old self) }
  claim if succeeds { @has(id) and @size() == (old self).size() + 1 }
  claim if succeeds {
    every term: Text { @has_term(id, term) == occurs(counts, term) }
  }

  claim if succeeds {
    every term: Text {
      @items_with(term) == (old self).items_with(term) + if occurs(counts, term) { 1 } else { 0 }
    }
  }

  claim every other: Text {
    every term: Text {
      other == id or @has_term(other, term) == (old self).has_term(other, term)
    }
  }

  // The new item comes last, and the others keep their places and their weights.
  claim if succeeds { @position_of(id) == (old self).size() }
  claim every other: Text {
    other == id or @position_of(other) == (old self).position_of(other)
  }

  claim every other: Text {
    every term: Text {
      other == id or identical(@item_weight(other, term), (old self).item_weight(other, term))
    }
  }

  if @items.has(id) { fail :duplicate_id(id) }
  for term, count in counts {
    if count < 0 { fail :negative_count(term) }
  }

  entries = index_terms(edit @terms, @items.size, counts)
  @items[id] = entries
}

// Adds a new item to the postings of each of its terms, and returns its entries.
fn index_terms(
  edit terms: Map<Text, List<Posting>>,
  item: Size,
  counts: Map<Text, Int>,
) -> List<Entry> {
  proved require has_items_below(terms, item)
  proved require every term: Text {
    postings_of(terms, term).all_distinct(posting => posting.item)
  }

  claim has_items_below(terms, item + 1) and keeps_positions(old terms, terms)
  claim result.is_sorted_by(entry => entry.term) and result.all_distinct(entry => entry.term)
  claim every entry in result {
    entry.term < terms.size and occurs(counts, terms.key_at(entry.term))
  }

  claim every entry in result { is_item_weight(entry.weight) }
  claim every term, count in counts { count <= 0 or mentions(result, terms, term) }
  claim every term: Text {
    frequency(terms, term) == frequency(old terms, term) + if occurs(counts, term) { 1 } else { 0 }
  }

  claim every term: Text {
    postings_of(terms, term).all_distinct(posting => posting.item)
  }

  claim every term: Text {
    identical(
      posted_weight(postings_of(terms, term), item),
      entry_weight(result, terms.position(term)),
    )
  }

  claim keeps_weights(old terms, terms, item)

  length = vector_length(counts)
  var entries = List<Entry>()
  for term, count in counts {
    invariant has_items_below(terms, item + 1) and keeps_positions(old terms, terms)
    invariant every entry in entries {
      entry.term < terms.size and occurs(counts, terms.key_at(entry.term))
    }

    invariant every entry in entries { is_item_weight(entry.weight) }
    invariant entries.all_distinct(entry => entry.term)
    invariant every entry in entries { not _rest.has(terms.key_at(entry.term)) }
    invariant every done, times in counts {
      _rest.has(done) or times <= 0 or mentions(entries, terms, done)
    }

    invariant every other: Text {
      frequency(terms, other)
        == frequency(old terms, other)
          + if occurs(counts, other) and not _rest.has(other) { 1 } else { 0 }
    }

    invariant every other: Text {
      postings_of(terms, other).all_distinct(posting => posting.item)
    }

    invariant every other: Text {
      if _rest.has(other) {
        every posting in postings_of(terms, other) { posting.item < item }
      }
    }

    invariant every other: Text {
      identical(
        posted_weight(postings_of(terms, other), item),
        entry_weight(entries, terms.position(other)),
      )
    }

    invariant keeps_weights(old terms, terms, item)

    if count <= 0 { continue }
    proof share_of_length(damped(count), length)
    weight = damped(count) / length
    position = terms.position_or_insert(term, [])
    terms.value_at(position).push(Posting { item, weight })
    entries.push(Entry { term: position, weight })
  }

  entries.sorted_by(entry => entry.term)
}

// Returns the number of items.
pub fn Collection.size(self) -> Size { @items.size }

pub fn Collection.has(self, id: Str) -> Bool { @items.has(id) }

// Returns whether there's an item with this id in which the term occurs.
pub fn Collection.has_term(self, id: Str, term: Str) -> Bool {
  entries = @items.get(id) else return false
  position = @terms.position(term) else return false
  entries.any(entry => entry.term == position)
}

// Returns the number of items in which the term occurs.
pub fn Collection.items_with(self, term: Str) -> Size { @terms.get(term)?.size else 0 }

// Returns the terms of the item at a position, in the order of their own positions.
internal fn Collection.entries_at(self, position: Size) -> [Entry] {
  require position < @size()

  @items.value_at(position)
}

// Returns a term's item weight, or none if the item lacks it.
internal fn find_item_weight(entries: [Entry], term: Size) -> F64? {
  claim if entries.is_sorted_by(entry => entry.term) and entries.all_distinct(entry => entry.term) {
    identical(result, entry_weight(entries, term))
  }

  entry = try entries.get(entries.partition_point(each => each.term < term))
  if entry.term == term { entry.weight } else { none }
}

// Returns an item's terms, each with its item weight times its rarity.
internal fn Collection.weights_times_rarity(self, id: Str) -> List<TermWeight> fails UnknownItem {
  claim fails == not @has(id)
  claim if succeeds {
    every each in result { @has_term(id, each.term) }
  }

  claim if succeeds {
    every term: Text {
      if @has_term(id, term) { result.any(each => each.term == term) }
    }
  }

  claim if succeeds { result.all_distinct(each => each.term) }
  claim if succeeds {
    every each in result {
      @item_weight(id, each.term) is some(weight)
        and identical(each.weight, weight * @rarity(each.term))
    }
  }

  claim if succeeds {
    every each in result { 1e-20 <= each.weight <= 100.0 }
  }

  entries = @items.get(id) else fail UnknownItem { id }
  entries.map(entry => TermWeight {
    term: @terms.key_at(entry.term),
    weight: entry.weight * @rarity_for(@terms.value_at(entry.term).size),
  })
}

internal fn Collection.position_of(self, id: Str) -> Size? { try @items.position(id) }

internal fn Collection.position_of_term(self, term: Str) -> Size? { try @terms.position(term) }

internal fn Collection.id_at(self, position: Size) -> Str {
  require position < @size()

  @items.key_at(position)
}

// Adds a query term's part to the score of each item that has the term. `scores` is by position.
internal fn Collection.add_scores(self, term: Str, weight: F64, edit scores: [F64]) {
  require scores.size == @size()

  claim every item, score in scores {
    identical(score, with_part((old scores)[item], weight, @item_weight(@id_at(item), term)))
  }

  postings = @terms.get(term) else return
  for at, posting in postings {
    invariant every item, score in scores {
      identical(score, with_part((old scores)[item], weight, posted_weight(postings[..at], item)))
    }

    scores[posting.item] += weight * posting.weight
  }
}

// Returns how well a term tells items apart, which is its inverse document frequency. It's always
// positive. A term that no item has does that no better than one that they all have, so a
// misspelled term doesn't weaken the rest of a query.
internal fn Collection.rarity(self, term: Str) -> F64 {
  @rarity_for(@terms.get(term)?.size else @size())
}

// Returns the rarity of a term that `count` items have.
fn Collection.rarity_for(self, count: Size) -> F64 {
  proved require count <= @size()

  claim 1e-11 <= result <= 99.0

  ln((F64(@size()) + 1.0) / (F64(count) + 0.5))
}

// Repeating a term makes it count for more, but by less each time.
internal fn damped(count: Int) -> F64 {
  proved require count > 0

  claim 1.0 <= result <= 100.0

  1.0 + ln(F64(count))
}

// The weights are added in sorted order so that rounding doesn't depend on the order that they came
// in. Otherwise two items with the same counts might not tie.
fn vector_length(counts: Map<Text, Int>) -> F64 {
  claim every _, count in counts {
    if count > 0 { fits_in_length(damped(count), result) }
  }

  var weights = counts.filter_map((_, count) => if count > 0 { damped(count) } else { none })
  weights.sort()
  prove every _, count in counts {
    if count > 0 {
      any weight in weights { identical(weight, damped(count)) }
    }
  }

  proof squares_add_up(weights)
  total = weights.sum(weight => weight * weight)
  prove every weight in weights { fits_in_length(weight, total.sqrt()) } by {
    root_of_total(weight, total)
  }

  total.sqrt()
}

// The claims above are written in terms of these definitions.

// This is `has_term` for a proof's strings, which may be too long for code. See strings.stet.
internal spec fn Collection.item_has(self, id: Str, term: Str) -> Bool {
  fits_in_code(id) and fits_in_code(term) and @has_term(id, term)
}

// Returns a term's item weight, or none if there's no such item or it lacks the term.
internal spec fn Collection.item_weight(self, id: Str, term: Str) -> F64? {
  claim (result is not none) == @item_has(id, term)
  claim if result is some(weight) { is_item_weight(weight) }

  entry_weight(try @items.get(id), @terms.position(term))
}

// The upper limit is 1, with room for rounding.
internal spec fn is_item_weight(weight: F64) -> Bool { 1e-8 <= weight <= 1.000001 }

spec fn fits_in_length(weight: F64, length: F64) -> Bool { 0.9999999 * weight <= length <= 2e7 }

// Returns a score with one query term's part added, if the item has that term.
internal spec fn with_part(score: F64, query_weight: F64, item_weight: F64?) -> F64 {
  if item_weight is some(weight) { score + query_weight * weight } else { score }
}

internal spec fn entry_weight(entries: [Entry], term: Int?) -> F64? {
  claim (result is none) == every entry in entries { entry.term != term }
  claim if result is some(weight) {
    any entry in entries { entry.term == term and identical(entry.weight, weight) }
  }

  last = try entries.last()
  if last.term == term { last.weight } else { entry_weight(entries[..entries.size - 1], term) }
}

spec fn posted_weight(postings: [Posting], item: Int) -> F64? {
  claim (result is none) == every posting in postings { posting.item != item }

  last = try postings.last()
  if last.item == item { last.weight } else { posted_weight(postings[..postings.size - 1], item) }
}

spec fn postings_of(terms: Map<Text, List<Posting>>, term: Str) -> [Posting] {
  terms.get(term) else []
}

// Whether the first `items` items have the same weights in both indexes.
spec fn keeps_weights(
  before: Map<Text, List<Posting>>,
  after: Map<Text, List<Posting>>,
  items: Int,
) -> Bool {
  every term: Text {
    every item in 0..items {
      identical(
        posted_weight(postings_of(after, term), item),
        posted_weight(postings_of(before, term), item),
      )
    }
  }
}

spec fn occurs(counts: Map<Text, Int>, term: Str) -> Bool { (counts.get(term) else 0) > 0 }

spec fn mentions(entries: [Entry], terms: Map<Text, List<Posting>>, term: Str) -> Bool {
  terms.position(term) is some(position) and entries.any(entry => entry.term == position)
}

spec fn frequency(terms: Map<Text, List<Posting>>, term: Str) -> Int {
  terms.get(term)?.size else 0
}

spec fn has_items_below(terms: Map<Text, List<Posting>>, limit: Int) -> Bool {
  every _, postings in terms {
    every posting in postings { posting.item < limit }
  }
}

spec fn keeps_positions(before: Map<Text, List<Posting>>, after: Map<Text, List<Posting>>) -> Bool {
  before.size <= after.size and every i in 0..before.size { before.key_at(i) == after.key_at(i) }
}
