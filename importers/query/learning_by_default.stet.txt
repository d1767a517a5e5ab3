// A program that blocks nothing needn't mention blocked terms to prove that a term is learned.

import local/more_like_these { Collection, Feedback, QueryTerm, build_query }

pub fn learns(
  collection: Collection,
  feedback: Feedback,
  unmarked: Str,
  term: Str,
) -> List<QueryTerm> {
  spec items = collection.items_with(term)
  spec is_liked = feedback.liked.any(id => collection.has_term(id, term))
  spec is_disliked = feedback.disliked.any(id => collection.has_term(id, term))
  spec can_help = not feedback.starting_query.has(term)
    and items >= 2
    and F64(items) / F64(collection.size()) <= 0.5
    and collection.has_term(unmarked, term)
    and feedback.mark_of(unmarked) is none

  claim if succeeds and can_help and is_liked and not is_disliked {
    result.any(each => each.term == term and each.weight > 0.0)
      or result.count(each => not each.is_own and each.weight > 0.0) == 12
  }

  build_query(collection, feedback)
}
