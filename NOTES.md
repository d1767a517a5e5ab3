# Notes

## Open questions about the spec
- **What if one of the user's own terms is found only in disliked examples?** The spec says both
  that it's kept and that it never gains positive weight. Here it stays at exactly its starting
  weight. Feedback can raise an own term but never lower it, since a term that was pushed to zero or
  below would be kept in name only.
- **May a query have negative weights?** The spec only rules out positive ones for disliked terms.
  Here it may have a few, since otherwise a dislike with no likes would change nothing. Setting
  `max_avoided_terms` to 0 gives the textbook query, which has none.
- **Should withdrawing a mark bring back the one that it replaced?** If I like an item, dislike it
  and then withdraw, the query "that would have existed without" the dislike has my like in it. Here
  the item is left unmarked, as when a button is cleared. The alternative is an undo, which would
  keep each item's earlier marks.
- **Should a term be too common just because more than half the items have it?** By default it is,
  however small the collection. With three items about cats and two about cars, liking a cat
  recommends nothing, and under four items no term can be learned at all. A caller can set
  `max_share` to 1.0. The alternative is to apply that limit only from some size up, at the price of
  learning words like "the" in a small collection.

## Rules that must always hold
1. I'm never recommended an item that I've marked, whether I liked it or not.
2. If I withdraw an item's mark, I get exactly the query that I'd have had if I'd never marked that
   item, whatever I did in between.
3. My own terms are always in the query, and always count in an item's favor.
4. A term that's only in items I disliked never gains positive weight.
5. The query stays short, and apart from my own terms it has none that's too common or too rare.
6. The reasons for a recommendation are true: they're the query's terms that the item has, and they
   add up to its score.
7. No item is left out in favor of one that matches the query less well.
8. My marks aren't ignored: a term that they move, and that's neither too common nor too rare, is
   only left out of the query for ones that are at least as strong.
9. I'm never given the same item, query term or reason twice.
10. If my likes and dislikes cancel, that's no reason to learn a term or to recommend an item.

## Other rules
- A count of 0 is the same as leaving the term out, and an item may have no terms. If such an item
  is marked, it still counts in its group's mean.
- A term that's repeated in the starting query counts for more, and appears in the query once.
- An own term that no item has is weighed as if every item had it and it weren't repeated, so a
  misspelling doesn't weaken the other terms.
- Withdrawing from an unmarked item does nothing.
- With no starting query and no liked item, nothing is recommended.
- Terms whose weights tie go in byte order, and items whose scores tie in the order they were added.
  Only exactly equal numbers tie, so rounding may order two that are equal on paper.
- Reasons go from the highest contribution to the lowest, so those against an item come last.
