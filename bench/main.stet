// Times the package on made-up items, and checks that it finds the ones on a liked topic. The
// argument is the number of items.

import more_like_these { Collection, Feedback, Options, near_copies, recommend, recommend_folded }
import random
import ./inputs { five_marks, random_counts, thousand_marks, topics, words_per_item }

fn topic_of(id: Str) -> Int { (id.to_int() else panic("an id is a number")) % topics }

// Returns the time that a folded list takes. No two of these items are near copies, so it has to be
// the same as the plain list.
fn time_folded(collection: Collection, feedback: Feedback, limit: Size) -> Duration {
  start = Clock.monotonic()
  groups = recommend_folded(collection, feedback, limit)
  elapsed = Clock.monotonic() - start
  if groups.map(group => group.item) != recommend(collection, feedback, limit) {
    panic("the folded list differs from the plain one")
  }

  elapsed
}

fn time_folding(collection: Collection) {
  calls = 20
  var folding = 0s, comparing = 0s, found = 0
  for topic in 0..calls {
    folding += time_folded(collection, five_marks(topic), 10)
    start = Clock.monotonic()
    found += near_copies(collection, "{topic}").size
    comparing += Clock.monotonic() - start
  }

  Console.print(
    "one call of near_copies, finding {found}: {(comparing / calls).micros()} microseconds"
  )
  Console.print("one call of recommend_folded: {(folding / calls).micros()} microseconds")
  Console.print("  with a limit of 1,000: {time_folded(collection, five_marks(0), 1000).ms()} ms")
  Console.print("  with 1,000 marks: {time_folded(collection, thousand_marks(), 10).ms()} ms")
}

// Returns the mean time that `recommend` takes. No blocked term may be given as a reason.
fn time_plain(collection: Collection, feedback: Feedback, options: Options) -> Duration {
  calls = 20
  var elapsed = 0s
  for _ in 0..calls {
    start = Clock.monotonic()
    items = recommend(collection, feedback, options: options)
    elapsed += Clock.monotonic() - start
    if items.any(item => item.reasons.any(reason => options.blocked_terms.has(reason.term))) {
      panic("a blocked term was given as a reason")
    }
  }

  elapsed / calls
}

// This blocks ten of each topic's forty words.
fn time_blocking(collection: Collection) {
  blocked_terms = List.filled_by(10 * topics, n => "topic {n % topics} word {n / topics}")
  options = Options { blocked_terms }
  for (marks, feedback) in [("five", five_marks(0)), ("1,000", thousand_marks())] {
    without = time_plain(collection, feedback, Options {})
    blocking = time_plain(collection, feedback, options)
    Console.print("recommend with {marks} marks: {without.micros()} microseconds")
    Console.print("  with {options.blocked_terms.size} blocked: {blocking.micros()} microseconds")
  }
}

fn main() -> u8 {
  size = Env.args().first()?.to_int() else 0
  if size < 100 * topics {
    Log.line("give the number of items, which has to be at least {100 * topics}")
    return 2
  }

  var rng = random.new(1), collection = Collection.new(), adding = 0s
  for n in 0..size {
    counts = random_counts(edit rng, n % topics, words_per_item)
    start = Clock.monotonic()
    collection.add("{n}", counts)
    adding += Clock.monotonic() - start
  }

  var searching = 0s, on_topic = 0
  for topic in 0..topics {
    feedback = five_marks(topic)
    start = Clock.monotonic()
    items = recommend(collection, feedback)
    searching += Clock.monotonic() - start
    on_topic += items.count(item => topic_of(item.id) == topic)
  }

  Console.print("adding {size} items: {adding.ms()} ms")
  Console.print("one call of recommend: {(searching / topics).micros()} microseconds")
  Console.print("on the liked topic: {on_topic} of {10 * topics}")
  time_folding(collection)
  time_blocking(collection)

  // Marking most of the collection is the most work that `recommend` can be given.
  var everything = Feedback.new()
  start = Clock.monotonic()
  for n in topics..size {
    everything.mark("{n}", if n % 2 == 0 { :liked } else { :disliked })
  }

  marked = Clock.monotonic()
  rest = recommend(collection, everything, size)
  Console.print("marking all but {topics}: {(marked - start).ms()} ms")
  Console.print("recommending {rest.size} of those: {(Clock.monotonic() - marked).ms()} ms")

  if on_topic >= 9 * topics { 0 } else { 1 }
}
