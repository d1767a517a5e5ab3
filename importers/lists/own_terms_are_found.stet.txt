// With nothing disliked and room in the list, an unmarked item that has an own term is in it.

import local/more_like_these { Collection, Feedback, recommend }

pub fn finds_own_terms(collection: Collection, feedback: Feedback, id: Str) -> Bool {
  claim if succeeds and feedback.disliked.is_empty() and feedback.mark_of(id) is none {
    result or not feedback.starting_query.any(term => collection.has_term(id, term))
  }

  items = recommend(collection, feedback)
  items.size == 10 or items.any(item => item.id == id)
}
