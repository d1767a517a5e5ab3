// What a reader has said that they want: some marked items, and perhaps a query to start from.
//
// This holds only the marks that stand now, in sorted order, and every query is built afresh from
// it. That's what makes withdrawing a mark exact. A running total that marks were added to and
// subtracted from would keep their rounding errors.

must not panic

pub type Mark = liked | disliked

pub type Feedback {
  // The user's own terms. One that's repeated counts for more, as it would in an item.
  pub starting_query: List<Text>,
  // The ids of the marked items, in sorted order.
  pub readonly liked: List<Text>,
  pub readonly disliked: List<Text>,
}
  claim is_ascending(@liked) and is_ascending(@disliked)
  claim every id in @liked { not @disliked.has(id) }

pub Feedback is Equal

pub fn Feedback.new(take starting_query: List<Text> = []) -> Feedback {
  claim result.starting_query == old starting_query
  claim result.liked.is_empty() and result.disliked.is_empty()

  Feedback { starting_query, liked: [], disliked: [] }
}

// Returns the item's mark, or none if it has no mark.
pub fn Feedback.mark_of(self, id: Str) -> Mark? {
  claim (result == :liked) == @liked.has(id)
  claim (result == :disliked) == @disliked.has(id)

  if includes(@liked, id) { :liked } else if includes(@disliked, id) { :disliked } else { none }
}

// Marks an item, in place of any mark that it had.
pub fn Feedback.mark(edit self, id: Str, mark: Mark) {
  claim @mark_of(id) == mark and @starting_query == old @starting_query
  claim every other: Text { other == id or @mark_of(other) == (old self).mark_of(other) }

  @withdraw(id)
  match mark {
    :liked => insert(edit @liked, id)
    :disliked => insert(edit @disliked, id)
  }
}

// Removes an item's mark, if it has one.
pub fn Feedback.withdraw(edit self, id: Str) {
  claim @mark_of(id) is none and @starting_query == old @starting_query
  claim every other: Text { other == id or @mark_of(other) == (old self).mark_of(other) }

  remove(edit @liked, id)
  remove(edit @disliked, id)
}

// Feedback has no memory of how its marks came about.
pub proof fn same_marks_are_identical(a: Feedback, b: Feedback) {
  require a.starting_query == b.starting_query
  require every id: Text { a.mark_of(id) == b.mark_of(id) }

  claim identical(a, b)

  // There's only one way to put the same ids in order.
  same_members_sorted(a.liked, b.liked, (x, y) => x < y)
  same_members_sorted(a.disliked, b.disliked, (x, y) => x < y)  // The same goes for dislikes.
}

spec fn is_ascending(ids: [Text]) -> Bool {
  every j in 0..ids.size {
    every i in 0..j { ids[i] < ids[j] }
  }
}

// Returns where an id is in a sorted list, or where it would go.
fn place_of(ids: [Text], id: Str) -> Size {
  proved require is_ascending(ids)

  claim result <= ids.size
  claim every i in 0..ids.size { (ids[i] < id) == (i < result) }

  ids.partition_point(other => other < id)
}

fn includes(ids: [Text], id: Str) -> Bool {
  proved require is_ascending(ids)

  claim result == ids.has(id)

  ids.get(place_of(ids, id)) == id
}

fn insert(edit ids: List<Text>, id: Str) {
  proved require is_ascending(ids) and not ids.has(id)

  claim is_ascending(ids)
  claim every other: Text { ids.has(other) == (other == id or (old ids).has(other)) }

  ids.insert(place_of(ids, id), id)
}

fn remove(edit ids: List<Text>, id: Str) {
  proved require is_ascending(ids)

  claim is_ascending(ids)
  claim every other: Text { ids.has(other) == (other != id and (old ids).has(other)) }

  if includes(ids, id) { ids.remove(place_of(ids, id)) }
}
