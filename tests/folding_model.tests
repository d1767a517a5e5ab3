// Compares both calls about near copies with a slow model, which has no index, compares likenesses
// as exact fractions, and takes the plain list one match at a time.

import more_like_these {
  Collection, Feedback, FoldedCopy, Group, NearCopy, Options, Recommendation, near_copies,
  recommend, recommend_folded,
}
import random

// Each item's terms, in the order that the items were added. The threshold is in percent.
type Model { items: Map<Text, Set<Text>>, percent: Int }

// Returns the likeness of two items if they're near copies.
fn Model.likeness(self, a: Str, b: Str) -> F64? {
  terms_a = @items.get(a) else panic("{a} was made up")
  terms_b = @items.get(b) else panic("{b} was made up")
  (both, either) = (terms_a.intersection(terms_b).size, terms_a.union(terms_b).size)
  if a != b and both > 0 and 100 * both >= @percent * either {
    F64(both) / F64(either)
  } else {
    none
  }
}

fn Model.copies(self, original: Str) -> List<NearCopy> {
  copies = @items.filter_map((id, _) => NearCopy { id, likeness: try @likeness(original, id) })
  copies.sorted_by(found => -found.likeness)
}

fn Model.fold(self, matches: [Recommendation], marked: [Text], limit: Int) -> List<Group> {
  var groups = List<Group>()
  for item in matches {
    if marked.any(id => @likeness(id, item.id) is not none) { continue }
    highest = groups.find_where(group => @likeness(group.item.id, item.id) is not none)
    if highest is some(rank) {
      likeness = @likeness(groups[rank].item.id, item.id) else panic("it was just found")
      groups[rank].copies.push(FoldedCopy { item, likeness })
    } else if groups.size < limit {
      groups.push(Group { item, copies: [] })
    }
  }

  groups
}

// Half the items are an earlier one with a few terms changed, so that versions form chains. Later
// terms are rarer.
fn random_terms(edit rng: random.Rng, model: Model, vocabulary: Size) -> Set<Text> {
  if model.items.is_empty() or rng.chance(0.5) {
    terms = List.filled_by(vocabulary, n => n).filter(n => rng.chance(3.0 / F64(n + 4)))
    return Set.of(terms.map(n => "term{n}"))
  }

  var terms = copy model.items.value_at(rng.below(model.items.size))
  for _ in 0..rng.below(3) {
    term = "term{rng.below(vocabulary)}"
    if terms.has(term) { _ = terms.swap_remove(term) } else { terms.add(term) }
  }

  terms
}

// Returns the template of one of two sites, or for one item in ten, no terms.
fn random_template(edit rng: random.Rng, size: Size) -> List<Text> {
  if size == 0 or not rng.chance(0.9) { return [] }
  site = rng.below(2)
  List.filled_by(size, term => "site{site} {term}")
}

// How many items there are, how many terms they draw from, and how many a site's template has.
type Shape { size: Size, vocabulary: Size, template: Size = 0 }

fn small_shape(edit rng: random.Rng) -> Shape {
  Shape { size: 1 + rng.below(30), vocabulary: 1 + rng.below(15) }
}

// The same items, in both the package and the model.
type Sample { collection: Collection, model: Model }

fn random_sample(edit rng: random.Rng, shape: Shape) -> Sample {
  percent = [0, 1, 25, 50, 60, 75, 80, 80, 90, 100, rng.below(101)][rng.below(11)]
  var model = Model { items: Map(), percent }, collection = Collection.new()
  for n in 0..shape.size {
    // The ids' order differs from the order in which they're added.
    id = "{rng.below(10)} {n}"
    var terms = random_terms(edit rng, model, shape.vocabulary)
    terms.extend(random_template(edit rng, shape.template))
    collection.add(id, Map.of(terms.keys(), term => (term, [1, 1, 1, 3][rng.below(4)])))
    model.items[id] = terms
  }

  Sample { collection, model }
}

fn random_options(edit rng: random.Rng) -> Options {
  Options { max_share: [0.5, 1.0][rng.below(2)], max_added_terms: rng.below(13) }
}

// Compares a folded list and an item's copies five times, and marks that item after each.
fn expect_agreement(edit rng: random.Rng, sample: Sample, options: Options) {
  Sample { collection, model } = sample
  (size, threshold) = (collection.size(), F64(model.percent) / 100.0)
  var feedback = Feedback.new(List.filled_by(rng.below(4), _ => "term{rng.below(6)}"))
  for _ in 0..5 {
    limit = [0, 1, 2, 3, 10, size][rng.below(6)]
    matches = recommend(collection, feedback, size, options)
    expect recommend_folded(collection, feedback, limit, options, threshold)
      == model.fold(matches, feedback.liked + feedback.disliked, limit)

    id = model.items.key_at(rng.below(size))
    expect near_copies(collection, id, threshold) == model.copies(id)
    feedback.mark(id, if rng.chance(0.5) { :liked } else { :disliked })
  }
}

test "a small collection's copies and folded lists agree with the model" (seed: u32) {
  var rng = random.new(seed)
  shape = small_shape(edit rng)
  sample = random_sample(edit rng, shape)
  options = random_options(edit rng)
  expect_agreement(edit rng, sample, options)
}

// The model's likeness counts every term, whether it's blocked or not.
test "folded lists agree with the model when terms are blocked" (seed: u32) {
  var rng = random.new(seed)
  shape = small_shape(edit rng)
  blocked = 1 + rng.below(shape.vocabulary)
  sample = random_sample(edit rng, shape)
  var options = random_options(edit rng)
  options.blocked_terms = List.filled_by(blocked, _ => "term{rng.below(shape.vocabulary)}")
  expect_agreement(edit rng, sample, options)
}

test "a large collection's copies and folded lists agree with the model" {
  var rng = random.new(each(0..20))
  sample = random_sample(edit rng, Shape { size: 300, vocabulary: 200 })
  options = random_options(edit rng)
  expect_agreement(edit rng, sample, options)
}

test "copies and folded lists agree with the model when most items share a template" {
  var rng = random.new(each(0..12))
  template = 1 + rng.below(20)
  sample = random_sample(edit rng, Shape { size: 400, vocabulary: 200, template })
  options = random_options(edit rng)
  expect_agreement(edit rng, sample, options)
}
