// A part of a whole, such as some of a collection's items or some of two items' terms.
pub type Share = F64 where 0.0 <= it <= 1.0
