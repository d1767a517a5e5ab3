// When two amounts cancel, rounding can leave a little over, with either sign. It mustn't decide
// whether a term is learned or an item is recommended.

must not panic

// A mean of n examples can be off by about n parts in 1e16, so this is enough for millions of them.
const margin = 1e-9

// Returns whether what's left after subtracting an amount is too small to tell from 0.
internal fn is_rounding_error(left: F64, subtracted: F64) -> Bool {
  left.abs() <= margin * subtracted
}
