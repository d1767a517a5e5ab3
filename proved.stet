// Laws about several calls. This file is only here for its proofs, and users can't import it.

import ./more_like_these { Collection, Feedback, Mark, Options, build_query }
import ./src/feedback { same_marks_are_identical }

// Gives an item a mark, or withdraws its mark if `mark` is none.
pub data Change { id: Text, mark: Mark? }

// Makes a series of changes and then withdraws one item's mark. Returns that feedback, and the
// feedback of a reader who made the same changes but never marked that item.
pub fn withdrawn_and_never_marked(
  start: Feedback,
  changes: [Change],
  id: Str,
) -> (Feedback, Feedback) {
  require start.mark_of(id) is none

  claim identical(result.0, result.1)
  claim every collection: Collection {
    every options: Options {
      if build_query(collection, result.1, options) returns query {
        identical(build_query(collection, result.0, options), query)
      }
    }
  }

  var withdrawn = copy start, never_marked = copy start
  for change in changes {
    invariant never_marked.mark_of(id) is none
    invariant every other: Text {
      other == id or withdrawn.mark_of(other) == never_marked.mark_of(other)
    }

    apply(edit withdrawn, change)
    if change.id != id { apply(edit never_marked, change) }
  }

  withdrawn.withdraw(id)
  proof same_marks_are_identical(withdrawn, never_marked)
  (withdrawn, never_marked)
}

fn apply(edit feedback: Feedback, change: Change) {
  if change.mark is some(mark) {
    feedback.mark(change.id, mark)
  } else {
    feedback.withdraw(change.id)
  }
}
