// Lists the best matches with their near copies folded under them.
//
// Only the marked and the listed items are compared with the rest, once each, so the work doesn't
// grow with the square of the number of copies.

part lemmas/folding

import ./collection { Collection, counts_are_symmetric }
import ./copies { CopyAt, are_near_copies, copies_of, likeness_of }
import ./feedback { Feedback }
import ./query { QueryTerm, is_well_formed }
import ./ranking { Candidate, best_candidates, ranks_above }
import ./reasons { Explainer, Recommendation, explains }
import ./scores { is_match, score_of, unmarked_scores }
import ./share { Share }
import ./strings { fits_in_code }

must not panic

// A listed item, and the matches that are folded under it, best first.
pub data Group { item: Recommendation, copies: List<FoldedCopy> }

// The likeness is to the item that it's under.
pub data FoldedCopy { item: Recommendation, likeness: F64 }

pub fn best_groups(
  collection: Collection,
  query: [QueryTerm],
  feedback: Feedback,
  limit: Size,
  threshold: Share,
) -> List<Group> {
  spec request = Request { collection, query, feedback, threshold }

  claim request.is_folded(result, limit)

  // A match's score is set to 0 once it has been left out, listed or folded.
  var scores = unmarked_scores(collection, query, feedback)
  rule_out_copies(collection, feedback.liked + feedback.disliked, threshold, edit scores)

  explainer = Explainer.new(collection, query)
  var groups = List<Group>()
  for done in 0..limit {
    invariant groups.size == done and request.has_scores_left(scores, groups)

    // Each group so far follows the rules, given those before it.
    invariant every rank, group in groups { request.is_next(group, groups[..rank]) }

    best = best_candidates(scores, 1).first() else break
    spec before = scores
    copies = take_copies(explainer, best.position, threshold, edit scores)
    group = Group { item: explainer.explain(best.position, best.score), copies }
    proof group_is_next(request, groups, before, best, group)
    groups.push(group)
  }

  groups
}

fn rule_out_copies(collection: Collection, ids: [Text], threshold: Share, edit scores: [F64]) {
  proved require scores.size == collection.size()

  claim every position, score in scores {
    is_copy = is_copy_of_any(collection, ids, collection.id_at(position), threshold)
    identical(score, if is_copy { 0.0 } else { (old scores)[position] })
  }

  for at, id in ids {
    invariant every position, score in scores {
      is_copy = is_copy_of_any(collection, ids[..at], collection.id_at(position), threshold)
      identical(score, if is_copy { 0.0 } else { (old scores)[position] })
    }

    original = collection.position_of(id) else continue
    clear(copies_of(collection, original, threshold), edit scores)
  }
}

fn clear(copies: [CopyAt], edit scores: [F64]) {
  proved require every each in copies { each.position < scores.size }

  claim every position, score in scores {
    is_copy = copies.any(each => each.position == position)
    identical(score, if is_copy { 0.0 } else { (old scores)[position] })
  }

  for each in copies { scores[each.position] = 0.0 }
}

// Returns those of an item's copies that still have a positive score, best first. It clears their
// scores, and the item's.
fn take_copies(
  explainer: Explainer,
  original: Size,
  threshold: Share,
  edit scores: [F64],
) -> List<FoldedCopy> {
  spec collection = explainer.collection
  spec query = explainer.query

  proved require original < scores.size == collection.size()
  proved require are_true_scores(scores, collection, query)

  spec id = collection.id_at(original)

  claim are_copies_left(result, collection, query, id, threshold, old scores)
  claim every position, score in scores {
    is_taken =
      position == original or are_near_copies(collection, id, collection.id_at(position), threshold)
    identical(score, if is_taken { 0.0 } else { (old scores)[position] })
  }

  copies = copies_of(explainer.collection, original, threshold)

  // The sort is stable, so ties stay in the order that they were added.
  found =
    copies.filter(each => scores[each.position] > 0.0).sorted_by(each => -scores[each.position])
  prove every each in found {
    each.position < scores.size
      and scores[each.position] > 0.0
      and are_near_copies(collection, id, collection.id_at(each.position), threshold)
      and identical(each.likeness, likeness_of(collection, id, collection.id_at(each.position)))
  }

  prove every j in 0..found.size {
    every i in 0..j {
      scores[found[i].position] > scores[found[j].position]
        or (scores[found[i].position] == scores[found[j].position]
          and found[i].position < found[j].position)
    }
  }

  folded = found.map(each => {
    item = explainer.explain(each.position, scores[each.position])
    FoldedCopy { item, likeness: each.likeness }
  })

  prove every rank, each in folded {
    each.item.id == collection.id_at(found[rank].position)
      and collection.position_of(each.item.id) == found[rank].position
      and identical(each.likeness, found[rank].likeness)
      and is_scored_and_explained(each.item, collection, query)
  }

  // Without this step and the lemma, an importer's search reaches its limit.
  prove every position, score in scores {
    if score > 0.0 and are_near_copies(collection, id, collection.id_at(position), threshold) {
      found.any(each => each.position == position)
    }
  }

  proof all_found_are_folded(collection, found, folded)  // It gives each of those its id.
  prove are_copies_left(folded, collection, query, id, threshold, scores)
  clear(copies, edit scores)
  scores[original] = 0.0
  folded
}

// The claims above are written in terms of these definitions.

pub spec data Request {
  collection: Collection,
  query: [QueryTerm],
  feedback: Feedback,
  threshold: F64,
}

// Whether the groups are the whole folded list.
pub spec fn Request.is_folded(self, groups: [Group], limit: Int) -> Bool {
  groups.size <= limit
    and (every rank, group in groups { @is_next(group, groups[..rank]) })
    and (groups.size == limit or every id: Text { not @is_left(id, groups) })
}

// The next four say what a reader relies on, without `is_folded`'s rule for building the list.

pub spec fn Request.has_no_listed_copies(self, groups: [Group]) -> Bool {
  every a in groups {
    every b in groups { not @are_copies(a.item.id, b.item.id) }
  }
}

pub spec fn Request.hides_what_is_marked(self, groups: [Group]) -> Bool {
  every marked in @feedback.liked + @feedback.disliked {
    every id: Text {
      if appears_in(groups, id) { id != marked and not @are_copies(marked, id) }
    }
  }
}

pub spec fn Request.loses_nothing(self, groups: [Group], limit: Int) -> Bool {
  every id: Text {
    if @is_match(id) and not appears_in(groups, id) and not @is_copy_of_marked(id) {
      groups.size == limit and every group in groups {
        ranks_above(group.item.id, id, @collection, @query) and not @are_copies(group.item.id, id)
      }
    }
  }
}

pub spec fn has_no_item_twice(groups: [Group]) -> Bool {
  (every group in groups {
    group.copies.all_distinct(each => each.item.id)
      and every each in group.copies { each.item.id != group.item.id }
  })
    and every j in 0..groups.size {
      every i in 0..j {
        every id: Text { not (is_in(groups[i], id) and is_in(groups[j], id)) }
      }
    }
}

spec fn appears_in(groups: [Group], id: Str) -> Bool { groups.any(group => is_in(group, id)) }

spec fn is_in(group: Group, id: Str) -> Bool {
  group.item.id == id or group.copies.any(each => each.item.id == id)
}

// Whether a group is the best match that the earlier ones left, with all its copies that they left.
spec fn Request.is_next(self, group: Group, earlier: [Group]) -> Bool {
  @is_left(group.item.id, earlier)
    and is_scored_and_explained(group.item, @collection, @query)
    and (every id: Text {
      if @is_left(id, earlier) {
        id == group.item.id or ranks_above(group.item.id, id, @collection, @query)
      }
    })
    and are_ranked_copies(group.copies, @collection, @query, group.item.id, @threshold)
    and (every each in group.copies { @is_left(each.item.id, earlier) })
    and every id: Text {
      if @is_left(id, earlier) and @are_copies(group.item.id, id) {
        group.copies.any(each => each.item.id == id)
      }
    }
}

// Whether an item is a match, and is neither listed nor a near copy of a marked or listed item.
spec fn Request.is_left(self, id: Str, groups: [Group]) -> Bool {
  @is_match(id)
    and not @is_copy_of_marked(id)
    and every group in groups { group.item.id != id and not @are_copies(group.item.id, id) }
}

// Whether the plain list would have an item, if its limit left room for all.
pub spec fn Request.is_match(self, id: Str) -> Bool {
  @collection.has(id) and @feedback.mark_of(id) is none and is_match(@collection, @query, id)
}

pub spec fn Request.are_copies(self, a: Str, b: Str) -> Bool {
  are_near_copies(@collection, a, b, @threshold)
}

pub spec fn Request.is_copy_of_marked(self, id: Str) -> Bool {
  is_copy_of_any(@collection, @feedback.liked + @feedback.disliked, id, @threshold)
}

spec fn is_copy_of_any(collection: Collection, ids: [Text], id: Str, threshold: F64) -> Bool {
  ids.any(other => are_near_copies(collection, other, id, threshold))
}

// Whether an item's score and reasons meet the plain list's rules.
pub spec fn is_scored_and_explained(
  item: Recommendation,
  collection: Collection,
  query: [QueryTerm],
) -> Bool {
  identical(item.score, score_of(collection, query, item.id))
    and if is_well_formed(query) {
      explains(item.reasons, collection, query, item.id)
    } else {
      true
    }
}

// Whether each is a near copy of an item, with the right numbers, and they're in the plain order.
spec fn are_ranked_copies(
  copies: [FoldedCopy],
  collection: Collection,
  query: [QueryTerm],
  id: Str,
  threshold: F64,
) -> Bool {
  (every each in copies {
    are_near_copies(collection, id, each.item.id, threshold)
      and identical(each.likeness, likeness_of(collection, id, each.item.id))
      and is_scored_and_explained(each.item, collection, query)
  })
    and every j in 0..copies.size {
      every i in 0..j {
        ranks_above(copies[i].item.id, copies[j].item.id, collection, query)
      }
    }
}

// Whether they're just those of an item's copies that have a positive score.
spec fn are_copies_left(
  copies: [FoldedCopy],
  collection: Collection,
  query: [QueryTerm],
  id: Str,
  threshold: F64,
  scores: [F64],
) -> Bool {
  scores.size == collection.size()
    and are_ranked_copies(copies, collection, query, id, threshold)
    and (every each in copies {
      collection.position_of(each.item.id) is some(position) and scores[position] > 0.0
    })
    and every position, score in scores {
      if score > 0.0 and are_near_copies(collection, id, collection.id_at(position), threshold) {
        copies.any(each => each.item.id == collection.id_at(position))
      }
    }
}

spec fn are_true_scores(scores: [F64], collection: Collection, query: [QueryTerm]) -> Bool {
  scores.size == collection.size() and every position, score in scores {
    if score > 0.0 {
      identical(score, score_of(collection, query, collection.id_at(position)))
    }
  }
}

// Whether the positive scores are just those of the matches that the groups left.
spec fn Request.has_scores_left(self, scores: [F64], groups: [Group]) -> Bool {
  are_true_scores(scores, @collection, @query) and every position, score in scores {
    (score > 0.0) == @is_left(@collection.id_at(position), groups)
  }
}
