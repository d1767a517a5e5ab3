// Laws about several calls. This file is only here for its proofs, and users can't import it.

import ./more_like_these {
  Collection, Feedback, Mark, Options, Share, build_query, recommend_folded,
}
import ./src/feedback { same_marks_are_identical }

// Everything that a reader can do to their feedback.
pub type Change = mark(Text, Mark) | withdraw(Text) | start_from(List<Text>)

// Makes a series of changes and then withdraws one item's mark. Returns that feedback, and the
// feedback of a reader who made the same changes but never marked that item.
pub fn withdrawn_and_never_marked(
  start: Feedback,
  changes: [Change],
  id: Str,
) -> (Feedback, Feedback) {
  require start.mark_of(id) is none

  claim identical(result.0, result.1)
  claim every collection: Collection {
    every options: Options {
      if build_query(collection, result.1, options) returns query {
        identical(build_query(collection, result.0, options), query)
      }
    }
  }

  claim every collection: Collection {
    every limit: Size {
      every options: Options {
        every threshold: Share {
          if recommend_folded(collection, result.1, limit, options, threshold) returns groups {
            identical(recommend_folded(collection, result.0, limit, options, threshold), groups)
          }
        }
      }
    }
  }

  var withdrawn = copy start, never_marked = copy start
  for change in changes {
    invariant never_marked.mark_of(id) is none
    invariant every other: Text {
      other == id or withdrawn.mark_of(other) == never_marked.mark_of(other)
    }

    apply(edit withdrawn, change)
    if change is :mark(marked, _) and marked == id { continue }
    apply(edit never_marked, change)
  }

  withdrawn.withdraw(id)
  proof same_marks_are_identical(withdrawn, never_marked)
  (withdrawn, never_marked)
}

fn apply(edit feedback: Feedback, change: Change) {
  match change {
    :mark(id, mark) => feedback.mark(id, mark)
    :withdraw(id) => feedback.withdraw(id)
    :start_from(terms) => feedback.starting_query = terms
  }
}

// A term that's in the query under two lists of blocked terms has the same weight in both.
pub proof fn blocking_changes_no_weight(
  collection: Collection,
  feedback: Feedback,
  a: Options,
  b: Options,
) {
  require identical(b, Options { ..a, blocked_terms: b.blocked_terms })

  claim if build_query(collection, feedback, a) returns query_a
      and build_query(collection, feedback, b) returns query_b {
    every in_a in query_a {
      every in_b in query_b { in_a.term != in_b.term or in_a.weight == in_b.weight }
    }
  }
}
