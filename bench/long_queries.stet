// Checks that a long query can rank and explain many items in good time.

import more_like_these { Collection, Feedback, Options, recommend, recommend_folded }
import random
import ./inputs { random_items, random_query, thousand_marks, words_per_item }
import ./timing { within }

const no_limit = 1 << 56

fn rank_by_a_book(collection: Collection, book: Feedback) {
  _ = within(1.5s, "folding 1,000 by a book", () => recommend_folded(collection, book, 1000))
  items = within(10s, "ranking all by a book", () => recommend(collection, book, no_limit))
  reasons = items.sum(item => item.reasons.size)
  if not 5_500_000 <= reasons <= 6_500_000 { panic("there are {reasons} reasons") }
  if items[..10] != recommend(collection, book, 10) { panic("the limit changed the first ten") }
}

fn rank_by_every_marked_term(collection: Collection) {
  feedback = thousand_marks()
  options = Options { max_added_terms: no_limit, max_avoided_terms: no_limit }
  items = within(10s, "ranking all by 1,000 marks", () => {
    recommend(collection, feedback, no_limit, options)
  })

  if items.size < 50_000 { panic("only {items.size} items were listed") }
  if items.any(item => feedback.mark_of(item.id) is not none) { panic("a marked item was listed") }
}

fn main() {
  var rng = random.new(1)
  collection = random_items(edit rng, 100_000, words_per_item)
  rank_by_a_book(collection, Feedback.new(random_query(edit rng, 100_000)))
  rank_by_every_marked_term(collection)

  essay = Feedback.new(random_query(edit rng, 5000))
  _ = within(10s, "ranking all by 5,000 words", () => recommend(collection, essay, no_limit))
}
