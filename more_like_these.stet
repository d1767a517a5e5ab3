// Builds a short weighted query from liked and disliked examples, and recommends similar items with
// the terms that are responsible.

pub module

import ./src/collection

must only panic explicitly

pub type Collection = collection.Collection
pub type AddError = collection.AddError
