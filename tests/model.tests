// Compares the package with a slow model, which has no index and works out every term's weight and
// every item's score from the raw counts.

import more_like_these { Collection, Feedback, Mark, Options, QueryTerm, Recommendation }
import random

// The model adds in a different order, so the two round differently.
const tolerance = 1e-12

const vocabulary: List<Text> = ["a", "b", "c", "d", "e", "f", "g", "h", "i", "j", "k", "l"]

// Counts are in the vocabulary's order, and an item's id is its position.
type Item { counts: List<Int>, mark: Mark? }
type Model { items: List<Item>, own: List<Int>, options: Options }

fn unit(vector: [F64]) -> List<F64> {
  length = vector.sum(x => x * x).sqrt()
  vector.map(x => if x == 0.0 { 0.0 } else { x / length })
}

fn peak_at_one(vector: [F64]) -> List<F64> {
  vector.map(x => if x == 0.0 { 0.0 } else { x / vector.sorted()[vector.size - 1] })
}

fn log_count(count: Int) -> F64 {
  if count == 0 { 0.0 } else { 1.0 + F64(count).ln() }
}

fn Model.frequency(self, term: Int) -> Int { @items.count(item => item.counts[term] > 0) }

fn Model.tf_idf(self, counts: [Int]) -> List<F64> {
  peak_at_one(List.filled_by(vocabulary.size, term => {
    frequency = if @frequency(term) == 0 { @items.size } else { @frequency(term) }
    log_count(counts[term]) * (F64(@items.size + 1) / (F64(frequency) + 0.5)).ln()
  }))
}

fn Model.mean(self, mark: Mark, term: Int) -> F64 {
  group = @items.filter(item => item.mark == mark)
  group.sum(item => @tf_idf(item.counts)[term] / F64(group.size))
}

fn Model.weight(self, term: Int) -> F64 {
  moved =
    @options.liked_pull * @mean(:liked, term) - @options.disliked_pull * @mean(:disliked, term)
  if @own[term] > 0 { @tf_idf(@own)[term] + max(moved, 0.0) } else { moved }
}

fn Model.may_learn(self, term: Int) -> Bool {
  @own[term] == 0
    and @items.any(item => item.mark is none and item.counts[term] > 0)
    and @options.min_items <= @frequency(term)
    and F64(@frequency(term)) <= @options.max_share * F64(@items.size)
}

fn number_of(term: Str) -> Int { vocabulary.find(term) else panic("{term} was made up") }

// Expects `kept` to be the best `limit` of the positive `values`, in order. Rounding may settle a
// near tie either way.
fn expect_best(kept: [Int], values: [F64], limit: Int) {
  expect kept.size <= limit and Set.of(kept).size == kept.size
  for rank in 1..kept.size {
    expect values[kept[rank]] <= values[kept[rank - 1]] + tolerance
  }

  for index, value in values {
    if value > tolerance and not kept.has(index) {
      expect kept.size == limit and kept.all(other => value <= values[other] + tolerance)
    }
  }
}

fn Model.expect_query(self, query: [QueryTerm]) {
  weights = List.filled_by(vocabulary.size, term => @weight(term))
  expect query.is_sorted_by(found => -found.weight)
  for found in query {
    term = number_of(found.term)
    expect found.weight.is_near(weights[term], tolerance) and found.weight != 0.0
    expect if found.is_own { @own[term] > 0 and found.weight > 0.0 } else { @may_learn(term) }
  }

  for term, name in vocabulary {
    if @own[term] > 0 { expect query.count(found => found.term == name) == 1 }
  }

  learnable =
    List.filled_by(weights.size, term => if @may_learn(term) { weights[term] } else { 0.0 })
  added = query.filter(found => not found.is_own and found.weight > 0.0)
  avoided = query.filter(found => found.weight < 0.0).reversed()
  expect_best(added.map(found => number_of(found.term)), learnable, @options.max_added_terms)
  expect_best(
    avoided.map(found => number_of(found.term)),
    learnable.map(weight => -weight),
    @options.max_avoided_terms,
  )
}

fn contribution(item: Item, found: QueryTerm) -> F64 {
  found.weight * unit(item.counts.map(log_count))[number_of(found.term)]
}

fn Model.expect_results(self, query: [QueryTerm], results: [Recommendation], limit: Int) {
  scores = @items.map(item => {
    if item.mark is none { query.sum(found => contribution(item, found)) } else { 0.0 }
  })

  positions = results.map(result => result.id.to_int() else panic("{result.id} was made up"))
  expect_best(positions, scores, limit)
  for rank, result in results {
    item = @items[positions[rank]]
    expect item.mark is none and result.score > 0.0
    expect result.score.is_near(scores[positions[rank]], tolerance)
    expect result.reasons.sum(reason => reason.contribution).is_near(result.score, tolerance)
    expect result.reasons.is_sorted_by(reason => -reason.contribution)

    matched = query.filter(found => item.counts[number_of(found.term)] > 0)
    expect result.reasons.size == matched.size
    for found in matched {
      expect result.reasons.any(reason => {
        reason.term == found.term
          and reason.contribution.is_near(contribution(item, found), tolerance)
      })
    }
  }
}

// Later terms are rarer, so that some fall on each side of the limits.
fn random_counts(edit rng: random.Rng, density: F64) -> List<Int> {
  List.filled_by(vocabulary.size, term => {
    if rng.chance(density / F64(term + 2)) { [1, 1, 1, 2, 3, 1000][rng.below(6)] } else { 0 }
  })
}

fn random_model(edit rng: random.Rng) -> Model {
  pulls = [0.0, 0.15, 0.5, 0.75, 1.0, 8.0]
  options = Options {
    liked_pull: pulls[rng.below(6)],
    disliked_pull: pulls[rng.below(6)],
    max_added_terms: rng.below(6),
    max_avoided_terms: rng.below(4),
    min_items: rng.below(5),
    max_share: F64(rng.below(5)) / 4.0,
  }

  items =
    List.filled_by(rng.below(25), _ => Item { counts: random_counts(edit rng, 1.8), mark: none })
  Model { items, own: random_counts(edit rng, 0.6).map(count => min(count, 4)), options }
}

test "queries and recommendations agree with the model as marks come and go" (seed: u32) {
  var rng = random.new(seed)
  var model = random_model(edit rng), collection = Collection.new(), feedback = Feedback.new()
  for position, item in model.items {
    counts = List.filled_by(vocabulary.size, term => (copy vocabulary[term], item.counts[term]))
    collection.add("{position}", Map.of_pairs(counts))
  }

  for term, count in model.own { feedback.starting_query.grow_by(count, vocabulary[term]) }

  for _ in 0..12 {
    limit = rng.below(8)
    query = more_like_these.build_query(collection, feedback, model.options)
    model.expect_query(query)
    results = more_like_these.recommend(collection, feedback, limit, model.options)
    model.expect_results(query, results, limit)

    if model.items.is_empty() { return }
    position = rng.below(min(model.items.size, 8))
    mark = Mark.all.get(rng.below(3)).map(chosen => chosen)
    model.items[position].mark = mark
    if mark is some(chosen) {
      feedback.mark("{position}", chosen)
    } else {
      feedback.withdraw("{position}")
    }
  }
}
