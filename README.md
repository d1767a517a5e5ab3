# More Like These
A Stet package that builds a short weighted query from liked and disliked examples, and recommends
similar items with the terms that are responsible. It uses Rocchio feedback, and reaches no files,
network or clock.

Add it to your project with `stet add DIR local/more_like_these`, where DIR is this folder.

```stet
import local/more_like_these { Collection, Feedback, recommend }

fn main() {
  var collection = Collection.new()
  collection.add("hunt", Map.of_pairs([("jaguar", 1), ("cat", 2), ("prey", 1)]))
  collection.add("cubs", Map.of_pairs([("jaguar", 1), ("cat", 1)]))
  collection.add("owl", Map.of_pairs([("bird", 1), ("prey", 1)]))
  collection.add("coupe", Map.of_pairs([("jaguar", 1), ("car", 2)]))
  collection.add("dealer", Map.of_pairs([("jaguar", 1), ("car", 1)]))

  var feedback = Feedback.new(["jaguar"])  // The starting query is optional.
  feedback.mark("hunt", :liked)
  feedback.mark("coupe", :disliked)

  for item in recommend(collection, feedback) {
    reasons = item.reasons.map(reason => "{reason.term} {reason.contribution.to_fixed(2)}")
    Console.print("{item.id}: {reasons.join(", ")}")
  }
}
```
```text
cubs: jaguar 0.74, cat 0.53
dealer: jaguar 0.74, car -0.35
owl: prey 0.31
```
demo/main.stet is a longer example, which starts from sentences.

## Calls
| Call | What it does |
|-|-|
| `Collection.new()` | Makes an empty collection. |
| `collection.add(id, counts)` | Adds an item. It fails with `AddError` for a repeated id or a negative count. |
| `collection.size()`, `has(id)`, `has_term(id, term)`, `items_with(term)` | Say what's in it. |
| `Feedback.new(terms)` | Starts a reader's feedback. Their own terms stay in `starting_query`, which you can change. |
| `feedback.mark(id, mark)` | Marks an item `:liked` or `:disliked`, in place of any mark that it had. |
| `feedback.withdraw(id)` | Removes a mark. `mark_of(id)`, `liked` and `disliked` give those that stand. |
| `build_query(collection, feedback, options)` | Returns the terms and their weights, highest first. |
| `recommend(collection, feedback, limit, options)` | Returns up to `limit` items (10 by default), best first, each with its score and reasons. |

The last two fail with `UnknownItem` if a marked item isn't in the collection. Ids and terms are
compared exactly, so splitting, case and stemming are up to you. Items can be added at any time, but
not changed or removed.

Options are optional, as in `recommend(collection, feedback, options: Options { min_items: 5 })`.
None of the limits applies to the reader's own terms.

| Option | Default | Meaning |
|-|-|-|
| `liked_pull` | 0.75 | How hard liked items pull the query, where the starting query's pull is 1 |
| `disliked_pull` | 0.5 | How hard disliked items push it away |
| `max_added_terms` | 12 | The most terms that feedback adds with a positive weight |
| `max_avoided_terms` | 4 | The most that it adds with a negative weight |
| `min_items` | 2 | A term in fewer items is too rare. So is any term that only marked items have |
| `max_share` | 0.5 | A term in a larger share of the items is too common. With under four items that's every shared term, so use 1.0 there |

A pull is from 0 to 1e50 and a share from 0 to 1. Any other value panics, so pass one that comes
from outside through `Pull.of` or `Share.of`, which return none for it.

## How it weighs terms
In a marked item or the starting query, a term weighs `(1 + ln count) × ln((N + 1) / (n + 0.5))`,
where n of the N items have it, scaled so that the strongest term there weighs 1. Feedback moves a
term by `liked_pull` times its mean weight in the liked items, less `disliked_pull` times its mean
in the disliked ones. The terms that move furthest are kept. An own term can only move up.

An item's score is the dot product of the query with the item's `1 + ln count` values, scaled to
length 1. Each product is one reason. Only an item with a positive score is recommended.

On 100,000 items of 100 words each, adding them all takes about 2 seconds and 450 MB, and a call of
`recommend` with five marks takes about 1 ms. On a million, it's about 15 seconds, 4 GB and 6 ms
(bench/main.stet).

## What's proved
For every call that returns:
- A marked item is never recommended.
- Withdrawing a mark gives exactly the query of a reader who never made it, whatever other marks
  came and went in between (proved.stet).
- Every own term is in the query, with at least its starting weight. That the starting weight is
  positive is checked on every call.
- A term that no liked item has never has more than its starting weight, which is 0 unless it's one
  of the reader's own.
- Apart from own terms, the query keeps to `max_added_terms`, `max_avoided_terms`, `min_items` and
  `max_share`.
- An item's reasons name all of the query's terms that it has, and no others.
- The collection records exactly the terms that each item was given, and how many items have each.
  An item that's refused changes nothing.

The arithmetic is only tested, against a slow model (tests/model.tests) and on worked examples.
That covers the weights and scores, that reasons add up to the score apart from rounding, that terms
which only marked items have are dropped, and that the strongest terms and the best items are the
ones returned, in order.
