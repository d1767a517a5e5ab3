// Marking an item and withdrawing the mark leaves the other marks and the starting query alone.

import local/more_like_these { Feedback, Mark }

pub fn mark_and_withdraw(edit feedback: Feedback, id: Str, mark: Mark) {
  claim feedback.mark_of(id) is none and feedback.starting_query == (old feedback).starting_query
  claim every other: Text {
    other == id or feedback.mark_of(other) == (old feedback).mark_of(other)
  }

  feedback.mark(id, mark)
  feedback.withdraw(id)
}
