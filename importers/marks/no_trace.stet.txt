// A mark that's withdrawn leaves no trace.

import local/more_like_these { Feedback, Mark }

pub fn leaves_no_trace(edit feedback: Feedback, id: Str, mark: Mark) {
  claim if (old feedback).mark_of(id) is none { identical(feedback, old feedback) }

  feedback.mark(id, mark)
  feedback.withdraw(id)
}
