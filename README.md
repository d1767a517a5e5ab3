# More Like These
Readers can often point to what they want more easily than they can describe it. This Stet package
takes a few items that a reader liked or disliked, and recommends others like the ones they liked.
It works on anything that you can describe by counting terms, such as the words in an article or the
tags on a photo.

From the reader's marks it builds a short query of weighted terms, by a method called Rocchio
feedback. Each recommendation comes with the terms that are responsible for it. The package reaches
no files, network or clock.

## Getting recommendations
Add the package to your project with `stet add DIR local/more_like_these`, where DIR is this folder.
Then put your items in a `Collection`, record a reader's marks in a `Feedback`, and call
`recommend`. In this program, a reader searches for "jaguar" and then shows that they meant the cat.

```stet
import local/more_like_these { Collection, Feedback, recommend }

fn main() {
  var collection = Collection.new()
  collection.add("hunt", Map.of_pairs([("jaguar", 1), ("cat", 2), ("prey", 1)]))
  collection.add("cubs", Map.of_pairs([("jaguar", 1), ("cat", 1)]))
  collection.add("owl", Map.of_pairs([("bird", 1), ("prey", 1)]))
  collection.add("coupe", Map.of_pairs([("jaguar", 1), ("car", 2)]))
  collection.add("dealer", Map.of_pairs([("jaguar", 1), ("car", 1)]))

  var feedback = Feedback.new(["jaguar"])  // The starting query is optional.
  feedback.mark("hunt", :liked)
  feedback.mark("coupe", :disliked)

  for item in recommend(collection, feedback) {
    reasons = item.reasons.map(reason => "{reason.term} {reason.contribution.to_fixed(2)}")
    Console.print("{item.id}: {reasons.join(", ")}")
  }
}
```
```text
cubs: jaguar 0.74, cat 0.53
dealer: jaguar 0.74, car -0.35
owl: prey 0.31
```
The best item comes first, and the two marked items are left out. Each number is a *reason*, which
is the part of an item's score that's due to one term. Here "car" counts against the dealer, because
the reader disliked the coupe. The terms of the starting query, such as "jaguar", are the reader's
*own terms*, and are always kept. demo/main.stet is a longer example, which starts from sentences.

**With only a few items, raise `max_share`** (see "Options"). By default, a term isn't learned if
more than half the items have it, so you may get no recommendations.

## Calls
| Call | What it does |
|-|-|
| `Collection.new()` | Makes an empty collection. |
| `collection.add(id, counts)` | Adds an item. It fails with `AddError` for a repeated id or a negative count. |
| `collection.size()`, `has(id)`, `has_term(id, term)`, `items_with(term)` | Say what's in it. |
| `Feedback.new(terms)` | Starts a reader's feedback. Their own terms stay in `starting_query`, which you can change. |
| `feedback.mark(id, mark)` | Marks an item `:liked` or `:disliked`, in place of any mark that it had. |
| `feedback.withdraw(id)` | Removes a mark. `mark_of(id)`, `liked` and `disliked` give those that stand. |
| `build_query(collection, feedback, options)` | Returns the terms and their weights, highest first. |
| `recommend(collection, feedback, limit, options)` | Returns up to `limit` items (10 by default), best first, each with its score and reasons. |
| `recommend_folded(collection, feedback, limit, options, threshold)` | Returns up to `limit` groups, each an `item` with its near `copies` folded under it. |
| `near_copies(collection, id, threshold)` | Returns all of an item's near copies, each with its `id` and `likeness`, most alike first. |

The last four fail with `UnknownItem` if a marked item, or the one that's asked about, isn't in the
collection. Ids and terms are compared exactly, so splitting, case and stemming are up to you. Items
can be added at any time, but not changed or removed.

**To load a great many marks, make them in byte order of their ids,** as `ids.sorted()` gives. Any
other order can be far slower (see "Time and memory").

## Options
To change an option, write `recommend(collection, feedback, options: Options { min_items: 5 })`.
None of the limits applies to the reader's own terms.

| Option | Default | Meaning |
|-|-|-|
| `liked_pull` | 0.75 | How hard liked items pull the query, where the starting query's pull is 1 |
| `disliked_pull` | 0.5 | How hard disliked items push it away |
| `max_added_terms` | 12 | The most terms that feedback adds with a positive weight |
| `max_avoided_terms` | 4 | The most that it adds with a negative weight |
| `min_items` | 2 | A term in fewer items is too rare. So is any term that only marked items have |
| `max_share` | 0.5 | A term in a larger share of the items is too common. This applies to a collection of any size. With under four items that's every shared term, so use 1.0 there |
| `blocked_terms` | `[]` | Terms that feedback may not add, with either sign |

A pull is from 0 to 1e50, and a share or a threshold from 0 to 1. `limit` and the other numbers are
Sizes, from 0 to 2^56. Any other value panics, even -1 or `Int.max_value()` for "no limit", so pass
one that comes from outside through `Pull.of`, `Share.of` or `Size.of`, which return none for it.

## Blocking terms
Some terms say nothing, though they're neither too common nor too rare. To keep them out of the
query and both lists' reasons, pass `Options { blocked_terms: ["dir", "current"] }`.
- A blocked term counts neither for an item nor against it. The next strongest term of the same sign
  takes its place, and no other term's weight changes.
- An item that has one can still be recommended for its other terms, and the blocked term still
  counts when near copies are found.
- Terms are compared exactly. Order and repeats don't matter, nor do terms that no item has.
- **The reader's own terms are always kept,** so blocking one does nothing. To drop it, take it out
  of `starting_query` too.

## Folding near copies
If many items are nearly the same, they can fill a list. `recommend_folded` lists one of them, and
puts the others under it.

The *likeness* of two items is the number of terms that both have, divided by the number that either
has. Counts don't matter. Two different items are *near copies* if they share a term and their
likeness is at least `threshold`, which is 0.8 by default.

```stet
import local/more_like_these { Collection, Feedback, recommend_folded }

fn main() {
  var collection = Collection.new()
  for (id, text) in [
    ("wire", "storm coast flood rain"),
    ("mirror", "storm coast flood rain"),
    ("ferry", "storm ferry port delay"),
    ("reprint", "storm coast flood rain update"),
  ] {
    var counts = Map<Text, Int>()
    for word in text.words() { counts.increment(word) }
    collection.add(id, counts)
  }

  for group in recommend_folded(collection, Feedback.new(["storm"]), limit: 2) {
    Console.print("{group.item.id} {group.item.score.to_fixed(2)}")
    for folded in group.copies {
      Console.print("  also {folded.item.id}, likeness {folded.likeness.to_fixed(2)}")
    }
  }
}
```
```text
wire 0.50
  also mirror, likeness 1.00
  also reprint, likeness 0.80
ferry 0.50
```
A *match* is an item that `recommend` would return if its limit left room for all. Each match, in
that order, gets the first of these that applies:
1. If it's a near copy of a marked item, liked or disliked, it's left out, even if it has an own
   term. `near_copies` shows what a mark can hide.
2. If it's a near copy of a listed item, it's folded under the highest such item.
3. If fewer than `limit` items are listed, it's listed.
4. Otherwise it's left out.

So only listed items use up the limit, and being like a folded or left-out item counts for nothing.
Each `item`, listed or folded, has the score and reasons that `recommend` gives it.

**Shared boilerplate can make unrelated items near copies, even when it's blocked.** If four items
have the same 40 terms of menus and four of their own, any two have a likeness of 0.83, so marking
one leaves all the others out of the folded list. Either leave those terms out when you add the
items, or raise `threshold`.

## How it weighs terms
In a marked item or the starting query, a term weighs `(1 + ln count) × ln((N + 1) / (n + 0.5))`,
where it occurs `count` times there and n of the N items have it. So repeating a term in the
starting query makes it count for more. The weights are scaled so that the strongest term there
weighs 1.

Feedback moves a term by `liked_pull` times its mean weight in the liked items, less `disliked_pull`
times its mean in the disliked ones. The terms that move furthest are kept. An own term can only
move up, so one that only disliked items have stays at its starting weight.

An item's score is the dot product of the query with the item's `1 + ln count` values, scaled to
length 1. Each product is one reason. Only an item with a positive score is recommended.

Amounts that agree to one part in a billion cancel, so that rounding can't tip them either way. A
term whose two pulls cancel doesn't move, and an item whose reasons cancel isn't recommended.

## Time and memory
Unless it says otherwise, each figure here is for 100,000 made-up items of 100 words each, which
have few terms in common.

**Loading.** Adding all the items takes about 2 seconds and 450 MB. A million take about 15 seconds
and 4 GB. Making 300,000 marks takes 0.03 s in byte order of their ids, and about 50 s in reverse,
where each one moves all the earlier ones.

**The plain list.** A call of `recommend` with five marks takes about 1 ms, or 9 ms on a million
items. Blocking 2,000 terms adds about 0.1 ms to a call with five marks, and 1 or 2 ms to one with
1,000. A long query is no trouble: ranking and explaining all 100,000 items takes about a second,
whether the query is a book of 100,000 words or every term of 1,000 marked items.

**The folded list.** Each marked or listed item is compared with the whole collection, so the time
grows with the number of those times its size. It also depends on how alike the items are. In this
table, the *usual* items are the ones just described. *Templated* ones have the same 150 terms and
60 words of their own, so none are copies. *Identical* ones all have the same 100 words. There are
100,000 of each kind, and the threshold is the default.

| Call | Usual | Templated | Identical |
|-|-|-|-|
| `near_copies` | 0.1 ms | 0.5 ms | 35 ms |
| `recommend_folded` with five marks and a limit of ten | 7 ms | 14 ms | 0.2 s |
| The same with a limit of 1,000 | 0.5 s | 1.3 s | 0.2 s |
| The same with 1,000 marks and a limit of ten | 0.15 s | 0.6 s | 20 to 30 s |

A comparison is slow if many items are copies of the one compared, or only just miss the threshold.
So a lower threshold costs more. The 7 ms becomes 20 at a threshold of 0.2 and 80 at 0.05, and the
14 ms becomes 0.9 s at 0.6, where the template alone makes items copies.

A long query adds little: with a book as the query, a limit of 1,000 still takes 0.5 s on the usual
items. Listing every match takes about a minute.

## What's proved
Stet's prover has checked the rules in this section for every input.

Every call ends, and none panics. That leaves out running out of memory, and your own code making a
`Pull`, a `Share` or a `Size` that's out of range. A call fails only for the reasons given above.

The rules below take as given what a term weighs in an item and in the starting query. Those
formulas are only tested. Two numbers *tie* only if they're exactly equal, so rounding may order two
that are equal on paper.

**Some proofs rest on std's assumed claims,** which are things that the authors of Stet's standard
library state about it and that nothing proves. Those are the proofs about `near_copies` and
`recommend_folded`, including that they don't panic, and both rules about withdrawing a mark, which
are proved together. The other rules about the query, the plain list, its reasons and the collection
don't rest on them.

**The query**
- Withdrawing an item's mark gives exactly the query of a reader who never marked that item, however
  the other marks and the starting query changed in between. So a mark that it had replaced doesn't
  come back.
- Every own term is in the query, with a positive weight that's at least its starting weight.
- A term only gains weight if a liked item has it, and is only negative if a disliked item has it.
- No term comes twice, and they go from the highest weight to the lowest, with ties in byte order.
- Apart from own terms, the query keeps to `max_added_terms`, `max_avoided_terms`, `min_items` and
  `max_share`, and has no term that's blocked or that only marked items have.
- Feedback moves a term by `liked_pull` times its mean weight in the liked items, less
  `disliked_pull` times its mean in the disliked ones. It doesn't move if those cancel, and an own
  term only moves up.
- If a term moves, and isn't blocked, too rare or too common, it's only left out when all the places
  for its sign go to stronger terms. Ties are settled by byte order.
- Own terms aside, a term that's only liked or only disliked always moves, if that pull is at least
  1e-9.
- Changing what's blocked doesn't change the weight of a term that stays in the query.

**The plain list of recommendations**
- A marked item is never recommended, no item comes twice, and there are at most `limit`.
- A score is the dot product of the query and the item's weights, and is never NaN.
- Only matches are recommended. A match is an unmarked item whose score is positive, by more than a
  billionth of what counts against it.
- The best come first, with ties in the order they were added. A match is only left out if `limit`
  items come before it in that order.
- With nothing disliked and room in the list, every unmarked item that has an own term is in it.

**The reasons**
- An item has one reason for each of the query's terms that it has, and no others, highest first.
- A contribution is the term's weight in the query times its weight in the item. It lies between 0
  and the query's weight, to within 0.001%, and an own term's is always positive.
- A blocked term is never a reason, unless it's one of the reader's own.
- Added in the query's order, the contributions give exactly the score.

**Near copies and the folded list**
- `near_copies` returns every near copy of the item, once, with its likeness, and nothing else. They
  go from the most alike to the least, with ties in the order they were added.
- The folded list follows the four rules under "Folding near copies". Listed items, and the copies
  under each, are in the plain list's order. A copy's `likeness` is to the item that it's under.
- No two listed items are near copies, and no item appears twice. Nothing, listed or folded, is a
  marked item or a near copy of one.
- A match that appears nowhere is a near copy of a marked item, or else the list is full of items
  that rank above it and it's a near copy of none of them.
- Each item has the same score as in the plain list, and its reasons meet the rules above.
- Withdrawing a mark gives exactly the folded list of a reader who never made it.

**The collection**
- An item has exactly the terms that it was given with a count above 0, and `items_with` counts the
  items that have a term. An item's score and its reasons use the same weights.
- Adding an item changes no other item's terms, weights or place, though it can change the query. An
  item that's refused changes nothing.

## What's only tested
The proofs know that the weights which go into the means and the scores are positive and bounded,
but not that they're the right numbers. So these are only tested:
- The formulas for a count, a term's rarity and an own term's starting weight, and the scaling.
- The accuracy of the logarithm, against std's. The package has its own, since the prover can't
  follow that one.
- That reasons add up to nearly the score in the order that they're returned, which rounds
  differently.
- That one part in a billion is enough to cover rounding. The sign of each weight and score is
  compared with exact fractions, for up to 12 likes and 12 dislikes.
- That a score stays finite under the largest pulls and counts.
- That a likeness which equals the threshold on paper meets it. The proofs compare the rounded
  quotient.
- That reasons which tie come in the query's order, in both lists.
- The default options, limit and threshold, and which id or term a failure names.
- How long a call takes, for queries, items and templates of many sizes.

Besides worked examples, the tests compare the package with a slow model while marks, items and the
starting query change. They do so on small collections with varied options and blocked terms, and on
ones of 80 terms and about 100 items that fill the default limits. They compare near copies and the
folded list with another model, which uses exact fractions and takes one match at a time.

## Relying on it in your own proofs
Put a claim on your own function that calls the package. Your project then proves again the parts
of the package that it relies on, so you don't have to trust them. The first time takes two or three
minutes. The files in importers/ show how to word many of the rules above as claims.

To prove that your function doesn't panic, give it `claim never panics`, whichever calls it makes
and however many. A `must not panic` line in your file is refused at `build_query`,
`recommend`, `recommend_folded` and `near_copies`, since some of the package's checks can only be
proved from its claims. `must only panic explicitly` is accepted.

## Working on the package
This section is only for those who change the package. NOTES.md has the rules that every change has
to keep.

| Where | What's there |
|-|-|
| more_like_these.stet | The calls that users see, and their claims |
| proved.stet | The rules about several calls, which are those on withdrawing and on blocking |
| src/collection.stet, src/feedback.stet | The items and a reader's marks |
| src/vectors.stet, src/query.stet | Weighing terms, and choosing the query's |
| src/scores.stet, src/ranking.stet, src/reasons.stet | Scoring the items, choosing the best and explaining each |
| src/overlaps.stet, src/copies.stet, src/folding.stet | Counting shared terms, finding near copies and folding them |
| src/lemmas/, src/strings.stet | The lemmas, and why some proofs test a string's size |
| tests/ | Tests that call the package as a user would, and the slow models |
| importers/ | Programs that import the package, by topic, for the scripts to prove |
| bench/ | The benchmarks. bench/main.stet takes the number of items |

Before you land a change, run `stet prove --thorough` and then `stet test --thorough --scripts`,
which also runs the scripts in test/. An importer's proof has stricter rules than the package's own,
so after changing a proof, run the two in slow/ as well, from this folder.
- test/large.sh runs the benchmark on 100,000 items, and checks its answers.
- test/long_queries.sh and test/templates.sh put limits on how long calls take.
- test/verdicts.sh fails if a claim takes it for granted that a string fits in code, or if one of
  `build_query` or `recommend` rests on std's assumed claims.
- test/importer.sh proves, in separate projects, the few rules that an importer most needs, and that
  the first example above and three other callers don't panic. It takes a few seconds, or some
  minutes if Stet's cache doesn't have the package.
- slow/importer.sh proves each file of rules in importers/ by itself, and then all of them together.
- slow/never_panics.sh releases both examples above with `claim never panics`, and compares what
  they print with what's shown. It also proves that claim of every pair of calls, and of a loop that
  makes them all.
