// Finds the items that share many terms with a given one.
//
// Nearly all of an item's postings belong to its few commonest terms. So the rarer terms are
// counted first, and the common ones are only needed for the items that can still share enough.

part of collection

internal data Overlap { position: Size, shared: Size }

// Looking for a term in one item takes about as long as reading this many postings.
const postings_per_lookup = 64

// Returns the number of different terms in the item at a position.
internal fn Collection.term_count(self, position: Size) -> Size {
  require position < @size()

  @items.value_at(position).size
}

// Returns the items that share at least `fewest` terms with the one at a position, in the order
// that they were added.
internal fn Collection.overlaps(self, original: Size, fewest: Size) -> List<Overlap> {
  require original < @size()

  terms = @items.value_at(original).map(entry => entry.term)
  commonest_first = terms.sorted_by(term => -@terms.value_at(term).size)

  // Any split gives the same answer. With more terms set aside, fewer items could be ruled out.
  common = min(fewest / 2, terms.size)
  var counts = List<Size>.filled(@size(), 0)
  for term in commonest_first[common..] { @count_in_all(term, edit counts) }

  var candidates = List<Size>()
  for position, count in counts {
    if count + common >= fewest { candidates.push(position) }
  }

  for term in commonest_first[..common] { @count_in(candidates, term, edit counts) }

  candidates
    .filter(position => counts[position] >= fewest)
    .map(position => Overlap { position, shared: counts[position] })
}

// Adds 1 to the count of each item that has the term. `counts` is by position.
fn Collection.count_in_all(self, term: Size, edit counts: [Size]) {
  for posting in @terms.value_at(term) { counts[posting.item] += 1 }
}

// Does the same for the candidates, and for the other items too if that's quicker.
fn Collection.count_in(self, candidates: [Size], term: Size, edit counts: [Size]) {
  if candidates.size > @terms.value_at(term).size / postings_per_lookup {
    @count_in_all(term, edit counts)
    return
  }

  for position in candidates {
    entries = @items.value_at(position)
    if entries.get(entries.partition_point(entry => entry.term < term))?.term == term {
      counts[position] += 1
    }
  }
}
