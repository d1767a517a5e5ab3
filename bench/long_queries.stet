// Checks that a long query can rank and explain many items in good time.

import more_like_these { Collection, Feedback, Options, near_copies, recommend, recommend_folded }
import random
import ./inputs { random_items, random_query, thousand_marks, words_per_item }
import ./timing { processor_time, time_of, within }

const no_limit = 1 << 56

// Explaining an item may take time for each term of the item or of the query, whichever has fewer.
// The unit is what adding one of an item's words took, so that it suits a machine of any speed.
fn try_shape(edit rng: random.Rng, item_words: Size, query_words: Size) {
  size = 1_000_000 / item_words
  start = processor_time()
  collection = random_items(edit rng, size, item_words)
  adding = processor_time() - start

  feedback = Feedback.new(random_query(edit rng, query_words) + ["word 1"])
  scoring = time_of(() => recommend_folded(collection, feedback, 1, threshold: 1.0))
  comparing = time_of(() => near_copies(collection, "0", 0.0))
  explaining = 2 * adding * min(item_words, query_words + 1) / item_words
  limit = 10ms + 3 * scoring + explaining

  // At a threshold of 0, the first item takes most of the others as its copies.
  shape = "items of {item_words} words by {query_words}"
  _ = within(limit, "ranking {shape}", () => recommend(collection, feedback, no_limit))
  _ = within(limit + 3 * comparing, "folding {shape}", () => {
    recommend_folded(collection, feedback, 1, threshold: 0.0)
  })
}

// Draws a size from each order of magnitude, for both the items and the query.
fn try_shapes(edit rng: random.Rng) {
  for item_words in [10, 100, 1000, 10_000] {
    for query_words in [1, 10, 100, 1000, 10_000] {
      (item_scale, query_scale) = (1 + rng.below(9), 1 + rng.below(9))
      try_shape(edit rng, item_words * item_scale, query_words * query_scale)
    }
  }
}

fn rank_by_a_book(collection: Collection, book: Feedback) {
  _ = within(1.5s, "folding 1,000 by a book", () => recommend_folded(collection, book, 1000))
  items = within(10s, "ranking all by a book", () => recommend(collection, book, no_limit))
  expected = Set.of(book.starting_query).keys().sum(term => collection.items_with(term))
  if items.sum(item => item.reasons.size) != expected { panic("some reasons are missing or extra") }
  if items[..10] != recommend(collection, book, 10) { panic("the limit changed the first ten") }
}

fn rank_by_every_marked_term(collection: Collection) {
  feedback = thousand_marks()
  options = Options { max_added_terms: no_limit, max_avoided_terms: no_limit }
  items = within(10s, "ranking all by 1,000 marks", () => {
    recommend(collection, feedback, no_limit, options)
  })

  if items.size < 50_000 { panic("only {items.size} items were listed") }
  if items.any(item => feedback.mark_of(item.id) is not none) { panic("a marked item was listed") }
}

fn main() {
  var rng = random.new(1)
  try_shapes(edit rng)

  collection = random_items(edit rng, 100_000, words_per_item)
  rank_by_a_book(collection, Feedback.new(random_query(edit rng, 100_000)))
  rank_by_every_marked_term(collection)

  essay = Feedback.new(random_query(edit rng, 5000))
  _ = within(10s, "ranking all by 5,000 words", () => recommend(collection, essay, no_limit))
}
