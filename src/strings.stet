// Why some proofs test the size of an id or a term.
//
// A string in a proof can be any size, but one in code has at most 2^48 bytes. The package's own
// proof takes it for granted that a string fits when it's given to code. An importer's proof
// doesn't, and is then refused inside the package, or only told that no proof was found. No
// program can hold a string that fails the test, so it leaves no call uncovered.
//
// The test has two shapes:
// - To ask whether an item has a term, a spec function or a lemma calls `Collection.item_has` in
//   place of `has_term`. It's only true of strings that fit, so they can then go to other code too.
// - A lemma, or a spec function that has a claim, begins with `require fits_in_code(…)` for any
//   other string that it gives to code.
//
// test/verdicts.sh fails if a claim lacks the test, and the importer scripts try the proofs.

internal spec fn fits_in_code(text: Str) -> Bool { text.size <= Size.max_items() }
