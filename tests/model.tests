// Compares the package with a slow model, which has no index and works out every term's weight and
// every item's score from the raw counts.

import more_like_these { Collection, Feedback, Mark, Options, QueryTerm, Recommendation }
import random

// The model adds in a different order, so the two round differently.
const tolerance = 1e-12

// A term's name is its position in the counts, and an item's id is its position in the model.
type Item { counts: List<Int>, mark: Mark? }
type Model { terms: Size, items: List<Item>, own: List<Int>, options: Options }

fn unit(vector: [F64]) -> List<F64> {
  length = vector.sum(x => x * x).sqrt()
  vector.map(x => if x == 0.0 { 0.0 } else { x / length })
}

fn peak_at_one(vector: [F64]) -> List<F64> {
  peak = vector.sorted()[vector.size - 1]
  vector.map(x => if x == 0.0 { 0.0 } else { x / peak })
}

fn log_count(count: Int) -> F64 {
  if count == 0 { 0.0 } else { 1.0 + F64(count).ln() }
}

fn Model.frequency(self, term: Int) -> Int { @items.count(item => item.counts[term] > 0) }

fn Model.tf_idf(self, counts: [Int]) -> List<F64> {
  peak_at_one(List.filled_by(@terms, term => {
    if counts[term] == 0 { return 0.0 }
    (count, frequency) = if @frequency(term) == 0 {
      (1, @items.size)
    } else {
      (counts[term], @frequency(term))
    }

    log_count(count) * (F64(@items.size + 1) / (F64(frequency) + 0.5)).ln()
  }))
}

fn Model.mean(self, mark: Mark) -> List<F64> {
  group = @items.filter(item => item.mark == mark).map(item => @tf_idf(item.counts))
  List.filled_by(@terms, term => group.sum(vector => vector[term] / F64(group.size)))
}

fn Model.weights(self) -> List<F64> {
  (start, liked, disliked) = (@tf_idf(@own), @mean(:liked), @mean(:disliked))
  List.filled_by(@terms, term => {
    moved = @options.liked_pull * liked[term] - @options.disliked_pull * disliked[term]
    if @own[term] > 0 { start[term] + max(moved, 0.0) } else { moved }
  })
}

fn Model.may_learn(self, term: Int) -> Bool {
  @own[term] == 0
    and not @options.blocked_terms.has("{term}")
    and @items.any(item => item.mark is none and item.counts[term] > 0)
    and @options.min_items <= @frequency(term)
    and F64(@frequency(term)) <= @options.max_share * F64(@items.size)
}

fn number_of(name: Str) -> Int { name.to_int() else panic("{name} was made up") }

// Expects `kept` to be the best `limit` of the positive `values`, in order. Rounding may settle a
// near tie either way.
fn expect_best(kept: [Int], values: [F64], limit: Int) {
  expect kept.size <= limit and Set.of(kept).size == kept.size
  for rank in 1..kept.size {
    expect values[kept[rank]] <= values[kept[rank - 1]] + tolerance
  }

  for index, value in values {
    if value > tolerance and not kept.has(index) {
      expect kept.size == limit and kept.all(other => value <= values[other] + tolerance)
    }
  }
}

fn Model.expect_query(self, query: [QueryTerm]) {
  weights = @weights()
  expect query.is_sorted_by(found => (-found.weight, found.term[..]))
  for found in query {
    term = number_of(found.term)
    expect found.weight.is_near(weights[term], tolerance) and found.weight != 0.0
    expect if found.is_own { @own[term] > 0 and found.weight > 0.0 } else { @may_learn(term) }
  }

  for term, count in @own {
    if count > 0 { expect query.count(found => found.term == "{term}") == 1 }
  }

  learnable =
    List.filled_by(weights.size, term => if @may_learn(term) { weights[term] } else { 0.0 })
  added = query.filter(found => not found.is_own and found.weight > 0.0)
  avoided = query.filter(found => found.weight < 0.0).reversed()
  expect_best(added.map(found => number_of(found.term)), learnable, @options.max_added_terms)
  expect_best(
    avoided.map(found => number_of(found.term)),
    learnable.map(weight => -weight),
    @options.max_avoided_terms,
  )
}

fn contribution(item: Item, found: QueryTerm) -> F64 {
  found.weight * unit(item.counts.map(log_count))[number_of(found.term)]
}

fn Model.expect_results(self, query: [QueryTerm], results: [Recommendation], limit: Int) {
  scores = @items.map(item => {
    if item.mark is none { query.sum(found => contribution(item, found)) } else { 0.0 }
  })

  positions = results.map(result => number_of(result.id))
  expect results.is_sorted_by(result => (-result.score, number_of(result.id)))
  expect_best(positions, scores, limit)
  for rank, result in results {
    item = @items[positions[rank]]
    expect item.mark is none and result.score > 0.0
    expect result.score.is_near(scores[positions[rank]], tolerance)
    expect result.reasons.sum(reason => reason.contribution).is_near(result.score, tolerance)
    expect result.reasons.is_sorted_by(reason => -reason.contribution)

    matched = query.filter(found => item.counts[number_of(found.term)] > 0)
    expect result.reasons.size == matched.size
    for found in matched {
      expect result.reasons.any(reason => {
        reason.term == found.term
          and reason.contribution.is_near(contribution(item, found), tolerance)
      })
    }
  }
}

// Later terms are rarer, so that some fall on each side of the limits.
fn random_counts(edit rng: random.Rng, terms: Size, density: F64) -> List<Int> {
  List.filled_by(terms, term => {
    if rng.chance(density / F64(term + 2)) { [1, 1, 1, 2, 3, 1000][rng.below(6)] } else { 0 }
  })
}

fn random_options(edit rng: random.Rng) -> Options {
  pulls = [0.0, 0.15, 0.5, 0.75, 1.0, 8.0]
  Options {
    liked_pull: pulls[rng.below(6)],
    disliked_pull: pulls[rng.below(6)],
    max_added_terms: rng.below(6),
    max_avoided_terms: rng.below(4),
    min_items: rng.below(5),
    max_share: F64(rng.below(5)) / 4.0,
  }
}

// Makes each change in both the package and the model.
type Session {
  rng: random.Rng,
  model: Model,
  collection: Collection = Collection.new(),
  feedback: Feedback = Feedback.new(),
}

fn Session.new(take rng: random.Rng, terms: Size, items: Size, options: Options) -> Session {
  model = Model { terms, items: [], own: List.filled(terms, 0), options }
  var session = Session { rng, model }
  for _ in 0..items { session.add_item() }
  session.change_starting_query()
  session
}

fn Session.add_item(edit self) {
  counts = random_counts(edit @rng, @model.terms, F64(@model.terms).sqrt() / 2.0)
  var pairs = List.filled_by(counts.size, term => ("{term}", counts[term]))
  @rng.shuffle(edit pairs)
  @collection.add("{@model.items.size}", Map.of_pairs(pairs))
  @model.items.push(Item { counts, mark: none })
}

fn Session.change_starting_query(edit self) {
  @model.own = random_counts(edit @rng, @model.terms, 0.6).map(count => min(count, 4))
  @feedback.starting_query.clear()
  for term, count in @model.own { @feedback.starting_query.grow_by(count, "{term}") }
  @rng.shuffle(edit @feedback.starting_query)
}

// The list may have repeats, own terms and terms that no item has.
fn Session.change_blocked_terms(edit self) {
  size = @rng.below(@model.terms)
  @model.options.blocked_terms = List.filled_by(size, _ => "{@rng.below(@model.terms + 2)}")
}

fn Session.set_mark(edit self, position: Int, mark: Mark?) {
  @model.items[position].mark = mark
  if mark is some(chosen) {
    @feedback.mark("{position}", chosen)
  } else {
    @feedback.withdraw("{position}")
  }
}

// Marks go on the four oldest and the four newest items, so that they're often replaced or
// withdrawn, and reach items that were added after marking began.
fn Session.change_mark(edit self) {
  if @model.items.is_empty() { return }
  position = (@rng.below(8) - 4).floor_mod(@model.items.size)
  mark = Mark.all.get(@rng.below(3)).map(chosen => chosen)
  @set_mark(position, mark)
}

fn Session.expect_agreement_through(edit self, changes: Size) {
  for _ in 0..changes {
    limit = @rng.below(@model.terms * 2 / 3)
    query = more_like_these.build_query(@collection, @feedback, @model.options)
    @model.expect_query(query)
    results = more_like_these.recommend(@collection, @feedback, limit, @model.options)
    @model.expect_results(query, results, limit)

    match @rng.below(5) {
      0 => @add_item()
      1 => @change_starting_query()
      else => @change_mark()
    }
  }
}

test "a small collection agrees with the model as marks, items and own terms change" (seed: u32) {
  var rng = random.new(seed)
  options = random_options(edit rng)
  items = rng.below(25)
  var session = Session.new(rng, terms: 12, items: items, options: options)
  session.expect_agreement_through(changes: 20)
}

test "a small collection agrees with the model as blocked terms change too" (seed: u32) {
  var rng = random.new(seed)
  options = random_options(edit rng)
  items = rng.below(25)
  var session = Session.new(rng, terms: 12, items: items, options: options)
  for _ in 0..5 {
    session.change_blocked_terms()
    session.expect_agreement_through(changes: 4)
  }
}

// The model could share a mistake in how own terms are weighed, so this doesn't ask it.
test "own terms that no item has change no recommendation" (seed: u32) {
  var rng = random.new(seed)
  options = random_options(edit rng)
  items = 1 + rng.below(6)
  var session = Session.new(rng, terms: 12, items: items, options: options)
  session.change_mark()
  before = more_like_these.recommend(session.collection, session.feedback, items, options)

  for n in 0..1 + session.rng.below(3) {
    times = [1, 2, 50][session.rng.below(3)]
    session.feedback.starting_query.grow_by(times, "unknown {n}")
  }

  session.rng.shuffle(edit session.feedback.starting_query)
  expect more_like_these.recommend(session.collection, session.feedback, items, options) == before
}

// These are written out from the README, so that a change to a default is noticed.
const documented_defaults = Options {
  liked_pull: 0.75,
  disliked_pull: 0.5,
  max_added_terms: 12,
  max_avoided_terms: 4,
  min_items: 2,
  max_share: 0.5,
  blocked_terms: [],
}

// Returns a session with enough marks that more terms could be learned than the defaults allow.
fn large_session(seed: u32) -> Session {
  var session = Session.new(random.new(seed), terms: 80, items: 100, options: documented_defaults)
  for position in 0..12 {
    session.set_mark(position, if position % 2 == 0 { :liked } else { :disliked })
  }

  session
}

test "a large collection agrees with the model as marks, items and own terms change" (seed: u32) {
  var session = large_session(seed)
  session.expect_agreement_through(changes: 8)
}

// The model allows for rounding, so this compares with a query that has room for every term.
test "blocking gives its places to the next strongest terms, at exactly their weights" (seed: u32) {
  var session = large_session(seed)
  session.change_blocked_terms()
  (collection, feedback, options) = (session.collection, session.feedback, session.model.options)
  roomy = Options { max_added_terms: 80, max_avoided_terms: 80 }
  all = more_like_these.build_query(collection, feedback, roomy)
  allowed = all.filter(found => not found.is_own and not options.blocked_terms.has(found.term))
  added = allowed.filter(found => found.weight > 0.0)
  avoided = allowed.filter(found => found.weight < 0.0).sorted_by(found => found.weight)

  expected = all.filter(found => found.is_own) + added.first_items(12) + avoided.first_items(4)
  expect more_like_these.build_query(collection, feedback, options)
    == expected.sorted_by(found => (-found.weight, found.term[..]))
}

test "the default limits are reached, and keep the best 12 terms, 4 avoided terms and 10 items" {
  expect Options {} == documented_defaults

  session = large_session(u32(each(0..5)))
  query = more_like_these.build_query(session.collection, session.feedback)
  session.model.expect_query(query)
  expect query.count(found => not found.is_own and found.weight > 0.0) == 12
  expect query.count(found => found.weight < 0.0) == 4

  results = more_like_these.recommend(session.collection, session.feedback)
  session.model.expect_results(query, results, 10)
  expect results.size == 10
}
