// The vectors that Rocchio's formula combines. An example and the starting query are weighed alike:
// each term by its count and its rarity, and then the whole scaled to length 1, so that a long item
// has no more say than a short one.

import ./collection { Collection, UnknownItem, damped, vector_length }

must only panic explicitly

internal type Positive = F64 where it > 0.0

// What a group of examples says about one term: its mean weight, and how many of them have it.
internal data Evidence { weight: F64 = 0.0, examples: Int = 0 }

// Returns the mean of the examples' vectors.
internal fn centroid(collection: Collection, ids: [Text]) -> Map<Text, Evidence> fails UnknownItem {
  var mean = Map<Text, Evidence>()
  for id in ids {
    var terms = collection.weights_in(id)
    for edit each in terms { each.weight *= collection.rarity(each.term) }
    length = vector_length(terms.map(each => each.weight))
    for each in terms {
      edit evidence = mean.get_or_insert(each.term, Evidence {})
      evidence.weight += each.weight / length / F64(ids.size)
      evidence.examples += 1
    }
  }

  mean
}

// Returns the weight that each of the user's own terms has before any feedback.
internal fn starting_weights(collection: Collection, terms: [Text]) -> Map<Text, Positive> {
  var counts = Map<Text, Int>()
  for term in terms { counts.increment(term) }
  length = vector_length(counts.map((term, count) => damped(count) * collection.rarity(term)))

  var weights = Map<Text, Positive>()
  for term, count in counts {
    weight = damped(count) * collection.rarity(term) / length
    weights[term] = Positive.of(weight) else panic("counts and rarities are positive")
  }

  weights
}
