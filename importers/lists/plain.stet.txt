// The plain list has unmarked items, once each and best first, and asking for it doesn't panic.

import local/more_like_these { Collection, Feedback, Recommendation, recommend }

pub fn items_for(collection: Collection, feedback: Feedback, limit: Size) -> List<Recommendation> {
  claim fails == (feedback.liked + feedback.disliked).any(id => not collection.has(id))
  claim if succeeds {
    result.size <= limit and result.all_distinct(item => item.id)
  }

  claim if succeeds {
    every item in result {
      collection.has(item.id) and feedback.mark_of(item.id) is none and item.score > 0.0
    }
  }

  claim if succeeds {
    every j in 0..result.size {
      every i in 0..j { result[i].score >= result[j].score }
    }
  }

  recommend(collection, feedback, limit)
}

pub fn print_ids() {
  claim never panics

  var collection = Collection.new()
  collection.add("cubs", Map.of_pairs([("cat", 1)]))
  Console.print(items_for(collection, Feedback.new(["cat"]), 10).map(item => item.id).join(" "))
}
