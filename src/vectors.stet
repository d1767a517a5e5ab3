// The vectors that Rocchio's formula combines. An example and the starting query are weighed alike:
// each term by its count and its rarity, and then the whole scaled so that its strongest term is 1.
//
// Scaling to length 1 is more usual, but it spreads an example over hundreds of terms, of which a
// short query keeps only a few. A starting query of one word would then drown out the marks.

part lemmas/vectors

import ./collection { Collection, TermWeight, UnknownItem, damped }

must not panic

internal type Positive = F64 where it > 0.0

// What a group of examples says about one term: its mean weight, and how many of them have it.
internal data Evidence { weight: F64 = 0.0, examples: Size = 0 }

// Returns the mean of the examples' vectors.
internal fn centroid(collection: Collection, ids: [Text]) -> Map<Text, Evidence> fails UnknownItem {
  claim fails == ids.any(id => not collection.has(id))
  claim if succeeds {
    every term, _ in result { ids.any(id => collection.has_term(id, term)) }
  }

  claim if succeeds {
    every term: Text {
      examples_with(result, term) == ids.count(id => collection.has_term(id, term))
    }
  }

  claim if succeeds {
    every term: Text {
      identical(centroid_weight(result, term), mean_weight(collection, ids, term))
    }
  }

  var mean = Map<Text, Evidence>()
  for done, id in ids {
    invariant every term: Text {
      examples_with(mean, term) == ids[..done].count(other => collection.has_term(other, term))
    }

    invariant every term: Text {
      identical(centroid_weight(mean, term), part_of_mean(collection, ids[..done], ids.size, term))
    }

    terms = collection.weights_times_rarity(id)
    strongest = highest_weight(terms) else continue
    spec before = mean
    prove terms.all_distinct(each => each.term)
    prove every term: Text {
      collection.has_term(id, term) == terms.any(each => each.term == term)
    }

    for at, each in terms {
      invariant every term: Text {
        examples_with(mean, term)
          == examples_with(before, term) + Int(terms[..at].any(other => other.term == term))
      }

      invariant every term: Text {
        identical(
          centroid_weight(mean, term),
          if terms[..at].any(other => other.term == term) {
            centroid_weight(before, term)
              + (example_weight(collection, id, term) else 0.0) / F64(ids.size)
          } else {
            centroid_weight(before, term)
          },
        )
      }

      prove identical(example_weight(collection, id, each.term), each.weight / strongest)
      prove examples_with(mean, each.term) <= done + 1
      edit evidence = mean.get_or_insert(each.term, Evidence {})
      evidence.weight += each.weight / strongest / F64(ids.size)
      evidence.examples += 1
    }
  }

  mean
}

fn highest_weight(terms: [TermWeight]) -> F64? {
  claim (result is none) == terms.is_empty()

  terms.map(each => each.weight).max()
}

// Returns the weight that each of the user's own terms has before any feedback.
internal fn starting_weights(collection: Collection, terms: [Text]) -> Map<Text, Positive> {
  claim every term: Text { result.has(term) == terms.has(term) }
  claim every _, weight in result { 1e-26 <= weight <= 1.0 }

  var counts = Map<Text, Int>()
  for at, term in terms {
    invariant every other: Text { counts.has(other) == terms[..at].has(other) }
    invariant every _, count in counts { count > 0 }

    counts.increment(term)
  }

  // With `counts.map`, an importer's proof wouldn't see that each count is positive.
  var unscaled = List<F64>()
  for term, count in counts {
    invariant every weight in unscaled { 1e-11 <= weight <= 1e4 }
    invariant every done, times in counts {
      _rest.has(done)
        or unscaled.any(weight => identical(weight, own_weight(collection, done, times)))
    }

    unscaled.push(own_weight(collection, term, count))
  }

  var weights = Map<Text, Positive>()
  strongest = unscaled.max() else return weights
  for term, count in counts {
    invariant every other: Text {
      weights.has(other) == (counts.has(other) and not _rest.has(other))
    }

    weights[term] = scaled(own_weight(collection, term, count), strongest)
  }

  weights
}

// A term that no item has counts once, or repeating it could make it the strongest, and weaken the
// terms that can match.
fn own_weight(collection: Collection, term: Str, count: Int) -> F64 {
  proved require count > 0

  claim 1e-11 <= result <= 1e4

  damped(if collection.items_with(term) == 0 { 1 } else { count }) * collection.rarity(term)
}

fn scaled(weight: F64, strongest: F64) -> Positive {
  proved require 1e-21 <= weight <= strongest <= 1e4

  claim 1e-26 <= result <= 1.0

  weight / strongest
}

// The claims above are written in terms of these definitions.

internal spec fn examples_with(mean: Map<Text, Evidence>, term: Str) -> Int {
  mean.get(term)?.examples else 0
}

// Returns a term's weight in a centroid. Like the next two, it includes the term's rarity.
internal spec fn centroid_weight(mean: Map<Text, Evidence>, term: Str) -> F64 {
  mean.get(term)?.weight else 0.0
}

// Returns a term's weight in one example, or none if the example lacks it.
spec fn example_weight(collection: Collection, id: Str, term: Str) -> F64? {
  claim (result is not none) == collection.item_has(id, term)
  claim if result is some(share) { 1e-26 <= share <= 1.0 }

  if not collection.item_has(id, term) { return none }
  weight = try collection.item_weight(id, term)
  terms = collection.weights_times_rarity(id) catch _ { return none }
  strongest = try highest_weight(terms)
  prove 1e-21 <= weight * collection.rarity(term) <= strongest <= 1e4
  proof share_of_strongest(weight * collection.rarity(term), strongest)
  weight * collection.rarity(term) / strongest
}

// Returns a term's mean weight in a group of examples.
internal spec fn mean_weight(collection: Collection, ids: [Text], term: Str) -> F64 {
  require ids.size <= Size.max_items()

  part_of_mean(collection, ids, ids.size, term)
}

// Returns what some of a group's examples add to a term's mean weight.
spec fn part_of_mean(collection: Collection, ids: [Text], group_size: Size, term: Str) -> F64 {
  last = ids.last() else return 0.0
  earlier = part_of_mean(collection, ids[..ids.size - 1], group_size, term)
  weight = example_weight(collection, last, term) else return earlier
  earlier + weight / F64(group_size)
}
