// Compares the package with arithmetic that doesn't round. The other model has to accept either
// answer when a weight or a score is near 0, and this one knows which is right.
//
// Every term is in half the items, once. So it weighs exactly 1 in each example that has it, and
// its weight in the query is a fraction of whole numbers.

import more_like_these { Collection, Feedback, Mark, Options, build_query, recommend }
import random

const terms = 6

// A term's name is its position in `has`, and an item's id is its position in the list.
type Item { has: List<Bool>, mark: Mark? }

// Each marked item comes with an unmarked one that has just the terms that it lacks.
fn random_items(edit rng: random.Rng) -> List<Item> {
  var items = List<Item>()
  for mark in Mark.all {
    for _ in 0..1 + rng.below(12) {
      has = List.filled_by(terms, _ => rng.chance(0.5))
      items.push(Item { has: has.map(is_in => not is_in), mark: none })
      items.push(Item { has, mark })
    }
  }

  rng.shuffle(edit items)
  items
}

// Returns a term's weight times a positive number that's the same for every term.
fn exact_weight(items: [Item], term: Int, liked_quarters: Int, disliked_quarters: Int) -> Int {
  liked = items.filter(item => item.mark == :liked)
  disliked = items.filter(item => item.mark == :disliked)
  liked_quarters * liked.count(item => item.has[term]) * disliked.size
    - disliked_quarters * disliked.count(item => item.has[term]) * liked.size
}

fn expect_exact_signs(seed: u32) {
  var rng = random.new(seed), collection = Collection.new(), feedback = Feedback.new()
  items = random_items(edit rng)
  for id, item in items {
    counts = List.filled_by(terms, term => ("{term}", Int(item.has[term])))
    collection.add("{id}", Map.of_pairs(counts))
    if item.mark is some(mark) { feedback.mark("{id}", mark) }
  }

  // Scaling both pulls by a power of two changes no sign, so a fixed cutoff near 0 won't pass.
  (liked_quarters, disliked_quarters) = (1 + rng.below(4), 1 + rng.below(4))
  quarter = 0.25 * 2.0.powi([0, -100, 100][rng.below(3)])
  options = Options {
    liked_pull: F64(liked_quarters) * quarter,
    disliked_pull: F64(disliked_quarters) * quarter,
    max_added_terms: terms,
    max_avoided_terms: terms,
  }

  weights =
    List.filled_by(terms, term => exact_weight(items, term, liked_quarters, disliked_quarters))
  query = build_query(collection, feedback, options)
  for term, weight in weights {
    can_match = items.any(item => item.mark is none and item.has[term])
    found = query.first_where(each => each.term == "{term}")?.weight else 0.0
    expect (found > 0.0) == (can_match and weight > 0)
    expect (found < 0.0) == (can_match and weight < 0)
  }

  results = recommend(collection, feedback, items.size, options)
  for id, item in items {
    score = List.filled_by(terms, term => if item.has[term] { weights[term] } else { 0 }).sum()
    expect results.any(result => result.id == "{id}") == (item.mark is none and score > 0)
  }
}

test "rounding never decides which terms are learned or which items match" (seed: u32) {
  expect_exact_signs(seed)
}

// Few collections have anything that cancels, so this tries more of them than a plain run draws.
test "rounding decides nothing in any of 500 fixed collections" {
  for seed in 0..500 { expect_exact_signs(u32(seed)) }
}
