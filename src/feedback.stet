// What a reader has said that they want: some marked items, and perhaps a query to start from.
//
// This holds only the marks that stand now, in sorted order, and every query is built afresh from
// it. That's what makes withdrawing a mark exact. A running total that marks were added to and
// subtracted from would keep their rounding errors.

must only panic explicitly

pub type Mark = liked | disliked

pub type Feedback {
  // The user's own terms. One that's repeated counts for more, as it would in an item.
  pub starting_query: List<Text>,
  // The ids of the marked items, in sorted order.
  pub readonly liked: List<Text>,
  pub readonly disliked: List<Text>,
}

pub Feedback is Equal

pub fn Feedback.new(take starting_query: List<Text> = []) -> Feedback {
  Feedback { starting_query, liked: [], disliked: [] }
}

// Returns the item's mark, or none if it has no mark.
pub fn Feedback.mark_of(self, id: Str) -> Mark? {
  if includes(@liked, id) { :liked } else if includes(@disliked, id) { :disliked } else { none }
}

// Marks an item, in place of any mark that it had.
pub fn Feedback.mark(edit self, id: Str, mark: Mark) {
  @withdraw(id)
  match mark {
    :liked => insert(edit @liked, id)
    :disliked => insert(edit @disliked, id)
  }
}

// Removes an item's mark, if it has one.
pub fn Feedback.withdraw(edit self, id: Str) {
  remove(edit @liked, id)
  remove(edit @disliked, id)
}

// Returns where an id is in a sorted list, or where it would go.
fn place_of(ids: [Text], id: Str) -> Size { ids.partition_point(other => other < id) }

fn includes(ids: [Text], id: Str) -> Bool { ids.get(place_of(ids, id)) == id }

fn insert(edit ids: List<Text>, id: Str) { ids.insert(place_of(ids, id), id) }

fn remove(edit ids: List<Text>, id: Str) {
  if includes(ids, id) { ids.remove(place_of(ids, id)) }
}
