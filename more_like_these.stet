// Builds a short weighted query from liked and disliked examples, and recommends similar items with
// the terms that are responsible.

pub module

import ./src/collection as collections
import ./src/feedback as marks

must only panic explicitly

pub type Collection = collections.Collection
pub type AddError = collections.AddError
pub type Feedback = marks.Feedback
pub type Mark = marks.Mark
