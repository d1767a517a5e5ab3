// Lemmas for the folded list's claims.

part of folding

proof fn group_is_next(
  request: Request,
  groups: [Group],
  scores: [F64],
  best: Candidate,
  group: Group,
) {
  require request.has_scores_left(scores, groups)
  require best.position < scores.size, scores[best.position] > 0.0
  require every position, score in scores {
    not score > 0.0
      or scores[best.position] > score
      or (scores[best.position] == score and best.position <= position)
  }

  require group.item.id == request.collection.id_at(best.position)
  require is_scored_and_explained(group.item, request.collection, request.query)
  require are_copies_left(
    group.copies, request.collection, request.query, group.item.id, request.threshold, scores,
  )

  claim request.is_next(group, groups)
}

proof fn scores_stay_right(
  request: Request,
  groups: [Group],
  before: [F64],
  group: Group,
  after: [F64],
) {
  require request.has_scores_left(before, groups), after.size == before.size
  require every position, score in after {
    id = request.collection.id_at(position)
    is_taken = id == group.item.id or request.are_copies(group.item.id, id)
    identical(score, if is_taken { 0.0 } else { before[position] })
  }

  claim request.has_scores_left(after, groups + [group])
}
