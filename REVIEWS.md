# Reviews

## 2027-01-07, at 1b373e2
No wrong answer or panic was found. One kind of call takes minutes where seconds would do.

### What I tried
All of it went through a separate program that imports the package.
- 12,000 random requests on 3,000 collections, against a new model that uses 50-digit decimals and
  exact fractions. The query, both lists, the reasons and `near_copies` all agreed. The requests had
  blocked terms, withdrawn and replaced marks, items added late, many copies and ties, empty items,
  counts up to 2^63-1, pulls from 0 to 1e50, thresholds from 0 to 1, limits from 0 to 2^56, and
  ids and terms that were empty, held NUL or differed only in case or accents.
- Scores that tie on paper. Rounding can order them, as NOTES.md says, which does no harm.
- Unknown ids, refused items, the ticket's first two cases, and README's two examples.
- Times on 100,000 items, changing one argument at a time, and on items of a million terms. README's
  times for 100,000 items hold, and 2,000 blocked terms made no difference with five marks.
- slow/importer.sh, and an importer of my own against the package before and after blocked terms.
  Both prove. My claim that a usable term is learned took under 10 s before, and takes 26 s now.

### Bug: a long query with a large limit takes minutes
- **Input:** 100,000 items of 100 words, drawn as in bench/main.stet, and `recommend` with a limit
  of 2^56 to rank them all. Either of these makes the query long:
  - Default options, no marks, and a book as the starting query: 100,000 words drawn the same way,
    of which 25,460 differ.
  - 1,000 marks, as in the benchmark, with `max_added_terms` and `max_avoided_terms` at 2^56. The
    query has 32,713 terms.
- **Right:** a few seconds. README allows all these values, and warns of a large limit only for the
  folded list. With a limit of ten, these calls score every item in about 0.1 s, and with a short
  query, listing all 85,239 matches takes 0.2 s. The answers have five or six million reasons, and
  plain Python finds and sorts each item's terms from the book in 3 s.
- **Seen:** 219 s for the first, and 211 to 237 s for the second. Smaller calls are slow too: 7.5 s
  with a starting query of 5,000 words, and 1.9 s for the second with a limit of only 1,000.

It's a mild bug, since the package is meant for short queries, and those aren't affected.

### For the owner to decide
README.md or NOTES.md allows each of these, but each could hurt a user.
1. **Should blocking an own term remove it?** Today it does nothing, and likes still raise the term.
   On the ticket's five items, start from "cat", like hunt and block "cat". The query has cat 1.75,
   and it's the only reason for cubs. NOTES.md asks this too.
2. **Should shared boilerplate make items copies, even when it's blocked?** Take four items, each
   with the same 40 terms and four more, about cats, lions, cars and bread. Start from "cat", block
   the 40 and dislike bread. The plain list has cats and lions. The folded list is empty, with no
   sign of why, since both have a likeness of 0.83 to bread.
3. **Should a mark hide a copy that has what the reader asked for?** With wire and reprint from the
   ticket's case 7, start from "update" and like wire. Only reprint has the term, and the folded
   list is empty.
4. **Is the folded list fast enough when it's long, or the items are alike?** On 100,000 items,
   listing every match took 44 s, against 0.2 s for the plain list. README's other times are for
   items that share little. With 150 terms in common and 60 words of their own, a limit of 1,000
   took 18 s (README has 0.7 s), a limit of 5,000 took 144 s, and 1,000 marks took 16 s (README has
   0.2 s). With identical items, 1,000 marks took 31 s.
5. **Should the default `max_share` apply to a small collection?** With three items on cats and two
   on cars, liking one on cats recommends nothing, since "cat" is too common.

Also, marks are slow to load in bulk unless their ids come in byte order. In reverse order, 100,000
took 2.7 s and 300,000 took 39 s, against 0.04 s in order. Few readers will have that many.

## 2027-01-07, a second review, at 166f027
No wrong answer or panic was found. README's way to prove that a caller doesn't panic fails on
README's own example. The code hasn't changed, so the bug and the questions above still stand.

### What I tried
The first review used made-up items, so I tried real text, and what an importer can prove and ship.
- 400 requests on 21,586 manual pages, against a new model, with own terms, blocked terms and
  thresholds from 0.3 to 1. The query, both lists, the reasons and `near_copies` agreed in 399. In
  the other, rounding chose between two terms that tie on paper, as NOTES.md allows.
- The same requests with each item's counts shuffled, and on a copy of the collection after more
  items were added to the original. Every answer was exactly the same.
- The ticket's cases 3 to 7, 50,000 identical items, ids and terms of 2,000 bytes, and 2,000 readers
  of one collection in a parallel loop. Pulls of -0 and 5e-324 work, and `Pull.of` and `Share.of`
  refuse NaN and infinity.
- Importers with claims that the scripts don't have: SPEC.md's promises in other words, withdrawing,
  blocking, equal scores in both lists, and `claim terminates`. All prove. The `must` lines that
  README allows are accepted, and the package's own `stet release` passes.

### Bug: `claim never panics` is refused on README's first example
- **Input:** run `stet new DIR tool empty`, and add the package as README shows. Put README's first
  example in src/main.stet, with `claim never panics` as the first line of `main`. Run `stet prove`
  or `stet release`. This shorter function is refused in the same way:
  ```stet
  pub fn f(collection: Collection, feedback: Feedback) -> Bool {
    claim never panics

    recommend(collection, feedback, 5).is_empty() and recommend(collection, feedback, 10).is_empty()
  }
  ```
  So is the same function with `recommend_folded` as its second call.
- **Right:** the claim is proved. README says that no call panics, and "To prove that your function
  doesn't panic, give it `claim never panics`", with no exception. It offers that in place of
  `must not panic`, which is refused.
- **Seen:** "the claim at deps/local.more_like_these/src/vectors.stet:158 isn't proved", which holds
  up the importer's claim, so no release is built. `--thorough` doesn't help. The line is inside the
  package, where the importer can't mend it. Without the claim, the example is released and prints
  what README shows.
- **Cases that do prove:** the example without its two `mark` lines, README's second example, and a
  function that makes just one of the four calls. So a small edit can break an importer's proof.

It isn't a regression. The example is also refused at 46cc64b, before folding, and at 5d8a815, which
added the advice (there at src/collection.stet:335).

### More on question 4 above
Folding is slower on real text too. The manual pages are a fifth as many as README's items, and
three quarters of them are about one product. With a few marks, a list of ten typically took 22 ms,
and at most 136 ms. At the default threshold, a limit of 1,000 took 3 s, 1,000 marks took 3 s, and
listing every match took 15 s.
