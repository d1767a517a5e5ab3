test "a new mark replaces the old one, which withdrawing doesn't bring back" {
  var feedback = Feedback.new()
  feedback.mark("a", :liked)
  feedback.mark("a", :disliked)
  expect feedback.mark_of("a") == :disliked and feedback.liked.is_empty()
  feedback.withdraw("a")
  expect feedback.mark_of("a") is none and feedback == Feedback.new()
}

type Id = a | b | c | d
type Step = mark(Id, Mark) | withdraw(Id)

test "only the marks that stand are remembered, and not their history" (steps: List<Step>) {
  var feedback = Feedback.new(["cat"]), model = Map<Id, Mark>()
  for step in steps {
    match step {
      :mark(id, mark) => {
        feedback.mark(id.name, mark)
        model[id] = mark
      }
      :withdraw(id) => {
        feedback.withdraw(id.name)
        model.swap_remove(id)
      }
    }
  }

  var fresh = Feedback.new(["cat"])
  for id in Id.all {
    expect feedback.mark_of(id.name) == model.get(id)
    if model.get(id) is some(mark) { fresh.mark(id.name, mark) }
  }

  expect feedback == fresh
}
