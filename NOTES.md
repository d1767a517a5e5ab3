# Notes

## Rules that must always hold
1. I'm never recommended an item that I've marked, whether I liked it or not.
2. If I withdraw an item's mark, I get exactly the query and the folded list that I'd have had if
   I'd never marked that item, whatever I did in between.
3. My own terms are always in the query, and always count in an item's favor. Blocking one does
   nothing: it's kept, at the weight that it would have had.
4. A term that's only in items I disliked never gains positive weight.
5. The query stays short, and apart from my own terms it has none that's too common or too rare.
6. The reasons for a recommendation are true: they're the query's terms that the item has, and they
   add up to its score.
7. No item is left out of the plain list in favor of one that matches the query less well.
8. My marks aren't ignored, and blocking costs me only the terms that I block. Any other term that
   my marks move, and that's neither too common nor too rare, is only left out of the query for
   unblocked ones that are at least as strong.
9. I'm never given the same item, query term or reason twice.
10. If my likes and dislikes cancel, that's no reason to learn a term or to recommend an item.
11. My own program can prove, from the package's claims, that my terms are kept and that a term found
    only in disliked items gains no positive weight. What it can prove today, it can prove after the
    next change. A new option may narrow a rule, so long as a program that doesn't use the option
    proves as before.
12. In a folded list, no two listed items are near copies, and nothing, listed or folded, is a marked
    item or a near copy of one.
13. Folding loses nothing without cause. A match that appears nowhere is a near copy of a marked
    item, or else the list is full of items that rank above it and it's a near copy of none of them.
14. No like or dislike brings a blocked term into the query.
15. If my own code can't panic, I can prove that of a function that calls the package, whichever
    calls it makes and however many, without trusting or patching it. A `must not panic` line may
    be refused.

## Other rules
- An own term that only disliked items have stays at its starting weight. It's kept, and gains
  nothing.
- A query may have negative terms, up to `max_avoided_terms`.
- Withdrawing leaves the item unmarked. A mark that was replaced never comes back.
- `max_share` applies to a collection of any size. A caller with a small one raises it.
- A count of 0 is the same as leaving the term out, and an item may have no terms. If such an item
  is marked, it still counts in its group's mean.
- A term that's repeated in the starting query counts for more, and appears in the query once.
- An own term that no item has is weighed as if every item had it and it weren't repeated, so a
  misspelling doesn't weaken the other terms.
- Withdrawing from an unmarked item does nothing.
- With no starting query and no liked item, nothing is recommended.
- Terms whose weights tie go in byte order, and items whose scores tie in the order they were added.
  Only exactly equal numbers tie, so rounding may order two that are equal on paper.
- Reasons go from the highest contribution to the lowest, so those against an item come last. Those
  that tie go in the query's order.
- A likeness is rounded to the nearest F64 before it's compared with the threshold. So 4 in 5 meets
  0.8, and a likeness that a call returned always meets itself as a threshold.
- An item's copies don't depend on feedback, so they may include marked items and ones that aren't
  matches.
- A blocked term uses up no place in the query, and changes no other term's weight. It doesn't ban
  the items that have it, and still counts in likeness.
- Blocked terms are compared exactly. Their order and repeats don't matter, and one that no item has
  is no error.
- On README's 100,000 items, ranking them all takes at most 10 s however long the query is, and a
  folded list of 1,000 takes at most 1.5 s. If they share a template but aren't copies, a folded
  list takes at most 3 s, with a limit of 1,000 or with 1,000 marks.
