// The made-up items and marks that the benchmarks share.

import more_like_these { Collection, Feedback }
import random

pub const topics = 200
pub const words_per_item = 100

// One word in five is from the topic. The rest follow Zipf's law, as words in a language do.
pub fn random_word(edit rng: random.Rng, topic: Int) -> Text {
  if rng.chance(0.2) {
    "topic {topic} word {rng.below(40)}"
  } else {
    "word {200_000.0.pow(rng.float()).floor()}"
  }
}

pub fn random_counts(edit rng: random.Rng, topic: Int, words: Size) -> Map<Text, Int> {
  var counts = Map<Text, Int>()
  for _ in 0..words { counts.increment(random_word(edit rng, topic)) }

  counts
}

// Returns a starting query whose words are from all the topics.
pub fn random_query(edit rng: random.Rng, words: Size) -> List<Text> {
  List.filled_by(words, _ => {
    topic = rng.below(topics)
    random_word(edit rng, topic)
  })
}

pub fn random_items(edit rng: random.Rng, size: Size, words: Size) -> Collection {
  var collection = Collection.new()
  for n in 0..size {
    collection.add("{n}", random_counts(edit rng, n % topics, words))
  }

  collection
}

// Each page has all the terms of its site's template, and some words of its own.
pub data Pages { size: Size, sites: Size = 1, template: Size, words: Size }

pub fn random_pages(edit rng: random.Rng, pages: Pages) -> Collection {
  templates = List.filled_by(pages.sites, site => {
    List.filled_by(pages.template, n => "site {site} term {n}")
  })

  var collection = Collection.new()
  for n in 0..pages.size {
    var counts = random_counts(edit rng, n % topics, pages.words)
    for term in templates[n % pages.sites] { counts.increment(term) }
    collection.add("{n}", counts)
  }

  collection
}

pub fn five_marks(topic: Int) -> Feedback {
  var feedback = Feedback.new(["word 3"])
  for n in 0..3 { feedback.mark("{topic + n * topics}", :liked) }
  for n in 1..3 { feedback.mark("{topic + n}", :disliked) }
  feedback
}

pub fn thousand_marks() -> Feedback {
  var feedback = Feedback.new(["word 3"])
  for n in 0..1000 {
    feedback.mark("{n}", if n % 2 == 0 { :liked } else { :disliked })
  }

  feedback
}
