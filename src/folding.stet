// Lists the best matches with their near copies folded under them.
//
// Only the marked and the listed items are compared with the rest, once each, so the work doesn't
// grow with the square of the number of copies.

import ./collection { Collection }
import ./copies { copies_of }
import ./feedback { Feedback }
import ./query { QueryTerm, Share }
import ./ranking { Candidate, Recommendation, best_candidates, explained, unmarked_scores }

must not panic

// A listed item, and the matches that are folded under it, best first.
pub data Group { item: Recommendation, copies: List<FoldedCopy> }

// The likeness is to the item that it's under.
pub data FoldedCopy { item: Recommendation, likeness: F64 }

pub fn best_groups(
  collection: Collection,
  query: [QueryTerm],
  feedback: Feedback,
  limit: Size,
  threshold: Share,
) -> List<Group> {
  // A match's score is set to 0 once it has been left out, listed or folded.
  var scores = unmarked_scores(collection, query, feedback)
  rule_out_copies(collection, feedback.liked + feedback.disliked, threshold, edit scores)

  var groups = List<Group>()
  for _ in 0..limit {
    best = best_candidates(scores, 1).first() else break
    groups.push(take_group(collection, query, best, threshold, edit scores))
  }

  groups
}

fn rule_out_copies(collection: Collection, ids: [Text], threshold: Share, edit scores: [F64]) {
  proved require scores.size == collection.size()

  for id in ids {
    original = collection.position_of(id) else continue
    for each in copies_of(collection, original, threshold) { scores[each.position] = 0.0 }
  }
}

// Returns an item with those of its copies that still have a positive score, and clears them all.
fn take_group(
  collection: Collection,
  query: [QueryTerm],
  best: Candidate,
  threshold: Share,
  edit scores: [F64],
) -> Group {
  proved require best.position < scores.size == collection.size()

  // The sort is stable, so ties stay in the order that they were added.
  found = copies_of(collection, best.position, threshold)
    .filter(each => scores[each.position] > 0.0)
    .sorted_by(each => -scores[each.position])
  copies = found.map(each => {
    candidate = Candidate { position: each.position, score: scores[each.position] }
    FoldedCopy { item: explained(collection, query, candidate), likeness: each.likeness }
  })

  scores[best.position] = 0.0
  for each in found { scores[each.position] = 0.0 }

  Group { item: explained(collection, query, best), copies }
}
