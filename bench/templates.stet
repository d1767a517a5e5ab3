// Checks that pages which share a template, but aren't copies, are folded in good time.

import more_like_these { Collection, Feedback, near_copies, recommend, recommend_folded }
import random
import ./inputs { Pages, five_marks, random_pages, thousand_marks }
import ./timing { within }

// However long the templates are, finding that a page has no copies may only take a few passes over
// the collection. Pages that only just miss the threshold may cost as much as copies do, so it's
// put a quarter of the way from the nearest page's likeness to 1.
fn try_shape(edit rng: random.Rng, pages: Pages) {
  collection = random_pages(edit rng, pages)
  thresholds = List.filled_by(10, n => {
    nearest = near_copies(collection, "{n}", 0.0)[0].likeness
    nearest + (1.0 - nearest) / 4.0
  })

  shape = "{pages.sites} sites of {pages.template} terms and {pages.words} words"
  found = within(thresholds.size * pages.size / 20 * 1us, shape, () => {
    List.filled_by(thresholds.size, n => near_copies(collection, "{n}", thresholds[n]))
  })

  if found.any(copies => not copies.is_empty()) { panic("a higher threshold found a nearer page") }
}

fn try_shapes(edit rng: random.Rng) {
  for sites in [1, 2, 3, 10] {
    for shortest in [20, 100, 300] {
      (template, words) = (shortest + rng.below(shortest), 30 + rng.below(70))
      try_shape(edit rng, Pages { size: 10_000, sites, template, words })
    }
  }
}

fn fold_nothing(name: Str, collection: Collection, feedback: Feedback, limit: Size) {
  groups = within(3s, name, () => recommend_folded(collection, feedback, limit))
  if groups.size != limit
      or groups.map(group => group.item) != recommend(collection, feedback, limit) {
    panic("the folded list differs from the plain one")
  }

  if groups.any(group => not group.copies.is_empty()) { panic("a page was folded") }
}

fn main() {
  var rng = random.new(1)
  try_shapes(edit rng)

  collection = random_pages(edit rng, Pages { size: 100_000, template: 150, words: 60 })
  fold_nothing("folding 1,000 pages", collection, five_marks(0), 1000)
  fold_nothing("folding with 1,000 marks", collection, thousand_marks(), 10)
}
