// A usable term that's only liked is learned, unless the query is full.

import local/more_like_these { Collection, Feedback, Options, QueryTerm, build_query }

pub fn learns(
  collection: Collection,
  feedback: Feedback,
  options: Options,
  unmarked: Str,
  term: Str,
) -> List<QueryTerm> {
  spec items = collection.items_with(term)
  spec is_liked = feedback.liked.any(id => collection.has_term(id, term))
  spec is_disliked = feedback.disliked.any(id => collection.has_term(id, term))
  spec can_help = not feedback.starting_query.has(term)
    and not options.blocked_terms.has(term)
    and items >= options.min_items
    and F64(items) / F64(collection.size()) <= options.max_share
    and collection.has_term(unmarked, term)
    and feedback.mark_of(unmarked) is none

  claim if succeeds and can_help and is_liked and not is_disliked and options.liked_pull >= 1e-9 {
    result.any(each => each.term == term and each.weight > 0.0)
      or result.count(each => not each.is_own and each.weight > 0.0) == options.max_added_terms
  }

  build_query(collection, feedback, options)
}
