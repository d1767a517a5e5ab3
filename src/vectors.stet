// The vectors that Rocchio's formula combines. An example and the starting query are weighed alike:
// each term by its count and its rarity, and then the whole scaled so that its strongest term is 1.
//
// Scaling to length 1 is more usual, but it spreads an example over hundreds of terms, of which a
// short query keeps only a few. A starting query of one word would then drown out the marks.

import ./collection { Collection, UnknownItem, damped }

must only panic explicitly

internal type Positive = F64 where it > 0.0

// What a group of examples says about one term: its mean weight, and how many of them have it.
internal data Evidence { weight: F64 = 0.0, examples: Size = 0 }

// Returns the mean of the examples' vectors.
internal fn centroid(collection: Collection, ids: [Text]) -> Map<Text, Evidence> fails UnknownItem {
  claim fails == ids.any(id => not collection.has(id))
  claim if succeeds {
    every term, _ in result { ids.any(id => collection.has_term(id, term)) }
  }

  var mean = Map<Text, Evidence>()
  for id in ids {
    var terms = collection.weights_in(id)
    for edit each in terms { each.weight *= collection.rarity(each.term) }
    strongest = terms.map(each => each.weight).max() else continue
    for each in terms {
      edit evidence = mean.get_or_insert(each.term, Evidence {})
      evidence.weight += each.weight / strongest / F64(ids.size)
      evidence.examples += 1
    }
  }

  mean
}

// Returns the weight that each of the user's own terms has before any feedback.
internal fn starting_weights(collection: Collection, terms: [Text]) -> Map<Text, Positive> {
  claim every term: Text { result.has(term) == terms.has(term) }

  var counts = Map<Text, Int>()
  for at, term in terms {
    invariant every other: Text { counts.has(other) == terms[..at].has(other) }

    counts.increment(term)
  }

  var weights = Map<Text, Positive>()
  strongest =
    counts.map((term, count) => damped(count) * collection.rarity(term)).max() else return weights
  for term, count in counts {
    invariant every other: Text {
      weights.has(other) == (counts.has(other) and not _rest.has(other))
    }

    weight = damped(count) * collection.rarity(term) / strongest
    weights[term] = Positive.of(weight) else panic("counts and rarities are positive")
  }

  weights
}
