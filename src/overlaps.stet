// Finds the items that share many terms with a given one.
//
// Nearly all of an item's postings belong to its few commonest terms. So the rarer terms are
// counted first, and the common ones are only needed for the items that can still share enough.

part of collection

internal data Overlap { position: Size, shared: Size }

// Looking for a term in one item takes about as long as reading this many postings.
const postings_per_lookup = 64

// Returns the number of different terms in the item at a position.
internal fn Collection.term_count(self, position: Size) -> Size {
  require position < @size()

  @items.value_at(position).size
}

// Returns the items that share at least `fewest` terms with the one at a position, in the order
// that they were added.
internal fn Collection.overlaps(self, original: Size, fewest: Size) -> List<Overlap> {
  require original < @size()

  claim every j in 0..result.size {
    every i in 0..j { result[i].position < result[j].position }
  }

  claim every each in result {
    each.position < @size()
      and each.shared == @shared_terms(original, each.position)
      and each.shared >= fewest
  }

  claim every position in 0..@size() {
    @shared_terms(original, position) < fewest or result.any(each => each.position == position)
  }

  terms = @items.value_at(original).map(entry => entry.term)
  commonest_first = terms.sorted_by(term => -@terms.value_at(term).size)

  // Any split gives the same answer. With more terms set aside, fewer items could be ruled out.
  common = min(fewest / 2, terms.size)
  var counts = List<Size>.filled(@size(), 0)
  rare = commonest_first[common..]
  for done, term in rare {
    invariant counts.size == @size()
    invariant every position, count in counts { count == @terms_held(position, rare[..done]) }

    @count_in_all(term, edit counts)
  }

  prove every position in 0..@size() {
    @shared_terms(original, position)
      == counts[position] + @terms_held(position, commonest_first[..common])
  }

  var candidates = List<Size>()
  for position, count in counts {
    invariant every other in 0..position {
      counts[other] + common < fewest or candidates.has(other)
    }

    if count + common >= fewest { candidates.push(position) }
  }

  spec rare_counts = counts
  for done, term in commonest_first[..common] {
    invariant every count in counts { count <= rare.size + done }
    invariant every position in candidates {
      counts[position] == rare_counts[position] + @terms_held(position, commonest_first[..done])
    }

    @count_in(candidates, term, edit counts)
  }

  candidates
    .filter(position => counts[position] >= fewest)
    .map(position => Overlap { position, shared: counts[position] })
}

// Adds 1 to the count of each item that has the term. `counts` is by position.
fn Collection.count_in_all(self, term: Size, edit counts: [Size]) {
  proved require term < @terms.size and counts.size == @size()
  proved require every count in counts { count < Size.max_items() }

  claim every position, count in counts {
    count == (old counts)[position] + Int(@holds(position, term))
  }

  postings = @terms.value_at(term)
  prove postings.all_distinct(posting => posting.item)

  for at, posting in postings {
    invariant every position, count in counts {
      count == (old counts)[position] + Int(postings[..at].any(each => each.item == position))
    }

    counts[posting.item] += 1
  }
}

// Does the same for the candidates, and for the other items too if that's quicker.
fn Collection.count_in(self, candidates: [Size], term: Size, edit counts: [Size]) {
  proved require term < @terms.size and counts.size == @size()
  proved require every count in counts { count < Size.max_items() }
  proved require is_rising(candidates) and every position in candidates { position < @size() }

  claim every position, count in counts { count <= (old counts)[position] + 1 }
  claim every position in candidates {
    counts[position] == (old counts)[position] + Int(@holds(position, term))
  }

  if candidates.size > @terms.value_at(term).size / postings_per_lookup {
    @count_in_all(term, edit counts)
    return
  }

  for at, position in candidates {
    invariant every other, count in counts {
      count == (old counts)[other] + Int(candidates[..at].has(other) and @holds(other, term))
    }

    entries = @items.value_at(position)
    if entries.get(entries.partition_point(entry => entry.term < term))?.term == term {
      counts[position] += 1
    }
  }
}

// The claims above are written in terms of these definitions.

// Whether the item at a position has the term at a position.
spec fn Collection.holds(self, position: Int, term: Int) -> Bool {
  0 <= position < @items.size and @items.value_at(position).any(entry => entry.term == term)
}

spec fn Collection.terms_held(self, position: Int, terms: [Size]) -> Int {
  terms.count(term => @holds(position, term))
}

internal spec fn Collection.shared_terms(self, original: Int, other: Int) -> Int {
  if not 0 <= original < @items.size { return 0 }
  @items.value_at(original).count(entry => @holds(other, entry.term))
}

spec fn is_rising(positions: [Size]) -> Bool {
  every j in 0..positions.size {
    every i in 0..j { positions[i] < positions[j] }
  }
}

// Likeness is defined by these two, which try each of the collection's terms on both items. No
// program can hold the longer ids that they rule out, but an importer's proof needs that said.
internal spec fn Collection.terms_in_both(self, a: Str, b: Str) -> Int {
  if a.size > Size.max_items() or b.size > Size.max_items() { return 0 }
  @terms.keys().count(term => @has_term(a, term) and @has_term(b, term))
}

internal spec fn Collection.terms_in_either(self, a: Str, b: Str) -> Int {
  if a.size > Size.max_items() or b.size > Size.max_items() { return 0 }
  @terms.keys().count(term => @has_term(a, term) or @has_term(b, term))
}
