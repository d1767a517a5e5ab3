// Checks that pages which share a template, but aren't copies, are folded in good time.

import more_like_these { Collection, Feedback, recommend, recommend_folded }
import random
import ./inputs { Pages, five_marks, random_pages, thousand_marks }
import ./timing { within }

fn fold_nothing(name: Str, collection: Collection, feedback: Feedback, limit: Size) {
  groups = within(3s, name, () => recommend_folded(collection, feedback, limit))
  if groups.size != limit
      or groups.map(group => group.item) != recommend(collection, feedback, limit) {
    panic("the folded list differs from the plain one")
  }

  if groups.any(group => not group.copies.is_empty()) { panic("a page was folded") }
}

fn main() {
  var rng = random.new(1)
  collection = random_pages(edit rng, Pages { size: 100_000, template: 150, words: 60 })
  fold_nothing("folding 1,000 pages", collection, five_marks(0), 1000)
  fold_nothing("folding with 1,000 marks", collection, thousand_marks(), 10)
}
