// Lemmas for the folded list's claims.

part of folding

proof fn group_is_next(
  request: Request,
  groups: [Group],
  scores: [F64],
  best: Candidate,
  group: Group,
) {
  require request.has_scores_left(scores, groups)
  require best.position < scores.size, scores[best.position] > 0.0
  require every position, score in scores {
    not score > 0.0
      or scores[best.position] > score
      or (scores[best.position] == score and best.position <= position)
  }

  require group.item.id == request.collection.id_at(best.position)
  require is_scored_and_explained(group.item, request.collection, request.query)
  require are_copies_left(
    group.copies, request.collection, request.query, group.item.id, request.threshold, scores,
  )

  claim request.is_next(group, groups)
}

proof fn all_found_are_folded(collection: Collection, found: [CopyAt], folded: [FoldedCopy]) {
  require folded.size == found.size
  require every rank, each in found {
    each.position < collection.size() and folded[rank].item.id == collection.id_at(each.position)
  }

  claim every position in 0..collection.size() {
    if found.any(each => each.position == position) {
      folded.any(each => each.item.id == collection.id_at(position))
    }
  }
}

pub proof fn folding_does_no_harm(request: Request, groups: [Group], limit: Int) {
  require request.is_folded(groups, limit)

  claim request.has_no_listed_copies(groups)
  claim request.hides_what_is_marked(groups)
  claim request.loses_nothing(groups, limit)
  claim has_no_item_twice(groups)

  prove every j in 0..groups.size {
    every i in 0..j {
      not request.are_copies(groups[i].item.id, groups[j].item.id)
        and not request.are_copies(groups[j].item.id, groups[i].item.id)
    }
  } by {
    counts_are_symmetric(request.collection, groups[i].item.id, groups[j].item.id)
  }

  prove every id: Text {
    if request.is_left(id, []) and not appears_in(groups, id) {
      request.is_left(id, groups) and every group in groups {
        ranks_above(group.item.id, id, request.collection, request.query)
      }
    }
  } by {
    unseen_match_is_left(request, groups, id)
  }
}

proof fn unseen_match_is_left(request: Request, groups: [Group], id: Str) {
  require fits_in_code(id)
  require every rank, group in groups { request.is_next(group, groups[..rank]) }
  require request.is_left(id, []), not appears_in(groups, id)

  claim request.is_left(id, groups)
  claim every group in groups {
    ranks_above(group.item.id, id, request.collection, request.query)
  }

  if groups.last() is some(last) {
    earlier = groups[..groups.size - 1]
    unseen_match_is_left(request, earlier, id)
  }
}
