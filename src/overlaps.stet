// Finds the items that share enough terms with a given one to be its near copies.
//
// Nearly all of an item's postings belong to its commonest terms, such as a site's template. So its
// terms are counted from the rarest on, and the other items are ruled out as they fall behind. Once
// few are left, it's quicker to look for a term in each of those than to read its postings.

part of collection

internal data Overlap { position: Size, shared: Size }

// What it takes to be a near copy of an item with `size` terms. No item that shares under `fewest`
// of them has a likeness of `threshold`, and that's quicker to test.
internal data Goal { size: Size, fewest: Size, threshold: Share }

// The items that haven't been ruled out: those that were kept, and all those from `next` on.
type Sieve { kept: List<Size> = [], next: Size = 0 }

// Spaces out the sifts. Real copies are never ruled out, so each sift in a row that changes nothing
// puts off the next by one more term. `next_sift` is a number of terms counted.
type Pace { idle_sifts: Int = 0, next_sift: Int = 0 }

// Looking for a term in one item takes about as long as reading this many postings.
const postings_per_lookup = 64

// A term is common if more than one item in this many has it. The terms after it are commoner
// still, so reading just a few of their postings would cost as much as a pass over all the items.
const common_is_one_in = 8

internal fn Goal.new(size: Size, threshold: Share) -> Goal {
  claim result.size == size and identical(result.threshold, threshold) and result.fewest >= 1
  claim every shared in 1..result.fewest { not likeness_from(shared, size, shared) >= threshold }

  // An item that shares some terms is most alike if it has no others.
  for shared in 1..size {
    if likeness_from(shared, size, shared) >= threshold {
      return Goal { size, fewest: shared, threshold }
    }
  }

  Goal { size, fewest: max(size, 1), threshold }
}

// Returns the likeness of two items, given how many terms they share and how many each has. The
// quotient rounds as a threshold's decimal does, so 14 in 25 meets 0.56. Comparing 14 with
// 0.56 * 25 would miss it.
internal fn likeness_from(shared: Size, size: Size, other_size: Size) -> F64 {
  F64(shared) / F64(size + other_size - shared)
}

// Returns the number of different terms in the item at a position.
internal fn Collection.term_count(self, position: Size) -> Size {
  require position < @size()

  @items.value_at(position).size
}

// Returns some items, each with the number of terms that it shares with the one at a position, in
// the order that they were added. All those that meet the goal are among them.
internal fn Collection.overlaps(self, original: Size, goal: Goal) -> List<Overlap> {
  require original < @size()
  proved require goal.size == @term_count(original)

  claim every j in 0..result.size {
    every i in 0..j { result[i].position < result[j].position }
  }

  claim every each in result {
    each.position < @size()
      and each.shared == @shared_terms(original, each.position)
      and each.shared >= goal.fewest
  }

  claim every position in 0..@size() {
    not @can_meet(goal, position, @shared_terms(original, position))
      or result.any(each => each.position == position)
  }

  terms = @items.value_at(original).map(entry => entry.term)
  rarest_first = terms.sorted_by(term => @terms.value_at(term).size)
  prove every position in 0..@size() {
    @shared_terms(original, position) == @terms_held(position, rarest_first)
  }

  var counts = List<Size>.filled(@size(), 0), sieve = Sieve {}, pace = Pace {}
  for done, term in rarest_first {
    invariant 0 <= pace.idle_sifts <= done and every count in counts { count <= done }

    // The sieve has every item that can meet the goal, and the counts of those in it are right.
    invariant @keeps_what_meets(sieve, goal, rarest_first)
      and @has_true_counts(sieve, counts, rarest_first[..done])

    left = rarest_first.size - done
    if pace.is_due(done) and @is_worth_sifting(goal, term, left) {
      spec before = sieve
      progress = sieve.progress()
      @sift(goal, counts, left, @room_for(term), edit sieve)
      proof sifting_loses_nothing(self, goal, rarest_first, done, counts, before, sieve)
      pace.note_sift(done, was_idle: sieve.progress() == progress)
    }

    @count_in(sieve, term, edit counts)
  }

  // All the terms are counted now, so an item that meets the goal has its true count in the sieve.
  prove every position, count in counts {
    shared = @shared_terms(original, position)
    if @can_meet(goal, position, shared) { sieve.has(position) and count == shared >= goal.fewest }
  }

  sieve.survivors(counts, goal.fewest)
}

// Whether a sift may save reading the postings of a term, which is the first of `left` that are
// still to be counted. Until `fewest` can rule items out, a sift has to read each item's size, and
// that only pays if the term is common.
fn Collection.is_worth_sifting(self, goal: Goal, term: Size, left: Size) -> Bool {
  proved require term < @terms.size

  @room_for(term) > 0
    and (left < goal.fewest or @terms.value_at(term).size > @size() / common_is_one_in)
}

// Returns how many items can be searched for a term in the time that reading its postings takes.
fn Collection.room_for(self, term: Size) -> Size {
  proved require term < @terms.size

  @terms.value_at(term).size / postings_per_lookup
}

fn Pace.is_due(self, done: Size) -> Bool { done >= @next_sift }

fn Pace.note_sift(edit self, done: Size, was_idle: Bool) {
  proved require 0 <= @idle_sifts <= done

  @idle_sifts = if was_idle { @idle_sifts + 1 } else { 0 }
  @next_sift = done + 1 + @idle_sifts
}

// Returns how far the sifts have got, and how many items they've kept.
fn Sieve.progress(self) -> (Size, Size) { (@next, @kept.size) }

// Rules out items that can't meet the goal even with the `left` terms that are still to be counted.
// It pauses once it has kept more than `room`, so all the calls together make one pass.
fn Collection.sift(self, goal: Goal, counts: [Size], left: Size, room: Size, edit sieve: Sieve) {
  proved require counts.size == @size() and sieve.is_within(@size())

  claim sieve.is_within(@size()) and @is_sifted(old sieve, sieve, goal, counts, left)

  sieve.kept.retain(position => @can_meet(goal, position, counts[position] + left))
  prove sieve.is_within(@size()) and @is_sifted(old sieve, sieve, goal, counts, left)
  if sieve.kept.size > room { return }
  spec paused = sieve.next
  for position in sieve.next..counts.size {
    invariant sieve.next == paused and is_rising(sieve.kept)
    invariant every each in sieve.kept { each < position and (old sieve).has(each) }
    invariant every other in 0..position {
      sieve.kept.has(other)
        or not (old sieve).has(other)
        or not @can_meet(goal, other, counts[other] + left)
    }

    if @can_meet(goal, position, counts[position] + left) {
      sieve.kept.push(position)
      if sieve.kept.size > room {
        sieve.next = position + 1
        return
      }
    }
  }

  sieve.next = counts.size
}

// Returns the items that haven't been ruled out and that share at least `fewest` terms.
fn Sieve.survivors(self, counts: [Size], fewest: Size) -> List<Overlap> {
  proved require @is_within(counts.size)

  claim every j in 0..result.size {
    every i in 0..j { result[i].position < result[j].position }
  }

  claim every each in result {
    each.position < counts.size
      and @has(each.position)
      and each.shared == counts[each.position]
      and each.shared >= fewest
  }

  claim every position, count in counts {
    if @has(position) and count >= fewest { result.any(each => each.position == position) }
  }

  var overlaps = @kept
    .filter(position => counts[position] >= fewest)
    .map(position => Overlap { position, shared: counts[position] })
  for at, shared in counts[@next..] {
    invariant every each in overlaps {
      each.position < @next + at
        and @has(each.position)
        and each.shared == counts[each.position]
        and each.shared >= fewest
    }

    if shared >= fewest { overlaps.push(Overlap { position: @next + at, shared }) }
  }

  overlaps
}

// Whether the item at a position would meet the goal if it shared up to `most` terms.
internal inline fn Collection.can_meet(self, goal: Goal, position: Size, most: Int) -> Bool {
  require position < @size()

  if most < goal.fewest { return false }
  size = @term_count(position)
  likeness_from(min(most, size), goal.size, size) >= goal.threshold
}

// Adds 1 to the count of each item that has the term. `counts` is by position.
fn Collection.count_in_all(self, term: Size, edit counts: [Size]) {
  proved require term < @terms.size and counts.size == @size()
  proved require every count in counts { count < Size.max_items() }

  claim every position, count in counts {
    count == (old counts)[position] + Int(@holds(position, term))
  }

  postings = @terms.value_at(term)
  prove postings.all_distinct(posting => posting.item)  // So no item is counted twice.

  for at, posting in postings {
    invariant every position, count in counts {
      count == (old counts)[position] + Int(postings[..at].any(each => each.item == position))
    }

    counts[posting.item] += 1
  }
}

// Does the same for the items in the sieve, and for the others too if that's quicker.
fn Collection.count_in(self, sieve: Sieve, term: Size, edit counts: [Size]) {
  proved require term < @terms.size and counts.size == @size()
  proved require every count in counts { count < Size.max_items() }
  proved require sieve.is_within(@size())

  claim every position, count in counts { count <= (old counts)[position] + 1 }
  claim every position, count in counts {
    if sieve.has(position) {
      count == (old counts)[position] + Int(@holds(position, term))
    }
  }

  if sieve.next < @size() or sieve.kept.size > @room_for(term) {
    @count_in_all(term, edit counts)
    return
  }

  for at, position in sieve.kept {
    invariant every other, count in counts {
      count == (old counts)[other] + Int(sieve.kept[..at].has(other) and @holds(other, term))
    }

    if find_item_weight(@items.value_at(position), term) is not none { counts[position] += 1 }
  }
}

// The claims above are written in terms of these definitions.

// Whether the item at a position has the term at a position.
spec fn Collection.holds(self, position: Int, term: Int) -> Bool {
  0 <= position < @items.size and @items.value_at(position).any(entry => entry.term == term)
}

spec fn Collection.terms_held(self, position: Int, terms: [Size]) -> Int {
  terms.count(term => @holds(position, term))
}

internal spec fn Collection.shared_terms(self, original: Int, other: Int) -> Int {
  if not 0 <= original < @items.size { return 0 }
  @items.value_at(original).count(entry => @holds(other, entry.term))
}

spec fn Sieve.has(self, position: Int) -> Bool { position >= @next or @kept.has(position) }

spec fn Sieve.is_within(self, size: Int) -> Bool {
  @next <= size and is_rising(@kept) and every position in @kept { position < @next }
}

// Whether each item in the sieve has been counted once for each of these terms that it has.
spec fn Collection.has_true_counts(self, sieve: Sieve, counts: [Size], terms: [Size]) -> Bool {
  every position, count in counts {
    if sieve.has(position) { count == @terms_held(position, terms) }
  }
}

// Whether the sieve has each item that holds enough of these terms to meet the goal.
spec fn Collection.keeps_what_meets(self, sieve: Sieve, goal: Goal, terms: [Size]) -> Bool {
  terms.size <= Size.max_items() and every position in 0..@size() {
    sieve.has(position) or not @can_meet(goal, position, @terms_held(position, terms))
  }
}

// Whether no item came back, and those that went can't meet the goal with `left` more terms.
spec fn Collection.is_sifted(
  self,
  before: Sieve,
  after: Sieve,
  goal: Goal,
  counts: [Size],
  left: Size,
) -> Bool {
  counts.size == @size() and every position, count in counts {
    if after.has(position) {
      before.has(position)
    } else {
      not before.has(position) or not @can_meet(goal, position, count + left)
    }
  }
}

spec fn is_rising(positions: [Size]) -> Bool {
  every j in 0..positions.size {
    every i in 0..j { positions[i] < positions[j] }
  }
}

// Likeness is defined by these two, which try each of the collection's terms on both items.
internal spec fn Collection.terms_in_both(self, a: Str, b: Str) -> Int {
  @terms.keys().count(term => @item_has(a, term) and @item_has(b, term))
}

internal spec fn Collection.terms_in_either(self, a: Str, b: Str) -> Int {
  @terms.keys().count(term => @item_has(a, term) or @item_has(b, term))
}
