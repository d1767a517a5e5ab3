# Notes

## Rules that must always hold
1. I'm never recommended an item that I've marked, whether I liked it or not. A folded list has no
   near copy of one either, listed or folded.
2. If I withdraw an item's mark, I get exactly the query and the folded list that I'd have had if
   I'd never marked that item, whatever I did in between.
3. My own terms are always in the query, and always count in an item's favor. Blocking one does
   nothing: it's kept, at the weight that it would have had.
4. A term that's only in items I disliked never gains positive weight.
5. The query stays short, and apart from my own terms it has none that's too common, too rare or
   blocked.
6. My marks aren't ignored, and blocking costs me only the terms that I block. Any other term that
   my marks move, and that's neither too common nor too rare, is only left out of the query for
   unblocked ones that are at least as strong.
7. If my likes and dislikes cancel, that's no reason to learn a term or to recommend an item.
8. The reasons for a recommendation are true: they're the query's terms that the item has, and they
   add up to its score.
9. I'm never given the same item, query term or reason twice, and no two items that a folded list
   lists are near copies.
10. No item is left out of the plain list in favor of one that matches the query less well.
11. Folding loses nothing without cause. A match that appears nowhere is a near copy of a marked
    item, or else the list is full of items that rank above it and it's a near copy of none of them.
12. Without trusting or patching the package, my own program can prove that my terms are kept, and
    that a term found only in disliked items gains no positive weight. If my own code can't panic, I
    can also prove that of a function that calls the package, whichever calls it makes and however
    many, though a `must not panic` line may be refused. What I can prove today, I can prove after
    the next change. A new option may narrow a rule, so long as a program that doesn't use the
    option proves as before.

## Other rules
- An item may have no terms. If such an item is marked, it still counts in its group's mean.
- An own term that no item has is weighed as if every item had it and it weren't repeated, so a
  misspelling doesn't weaken the other terms.
- Withdrawing from an unmarked item does nothing.
- With no starting query and no liked item, nothing is recommended.
- A likeness is rounded to the nearest F64 before it's compared with the threshold. So 4 in 5 meets
  0.8, and a likeness that a call returned always meets itself as a threshold.
- An item's copies don't depend on feedback, so they may include marked items and ones that aren't
  matches.
- On README's 100,000 items, ranking them all takes at most 10 s however long the query is, and a
  folded list of 1,000 takes at most 1.5 s. If they share a template but aren't copies, a folded
  list takes at most 3 s, with a limit of 1,000 or with 1,000 marks.
