// Near copies meet the threshold, and the folded list has no marked item and no two listed copies.
// Asking for them doesn't panic.

import local/more_like_these {
  Collection, Feedback, Group, NearCopy, near_copies, recommend_folded,
}

pub fn copies_of(collection: Collection, id: Str) -> List<NearCopy> {
  claim fails == not collection.has(id)
  claim if succeeds {
    every each in result { each.id != id and each.likeness >= 0.8 }
  }

  near_copies(collection, id)
}

pub fn folded(collection: Collection, feedback: Feedback, limit: Size) -> List<Group> {
  claim if succeeds { result.size <= limit }
  claim if succeeds {
    every group in result {
      feedback.mark_of(group.item.id) is none
        and every each in group.copies { feedback.mark_of(each.item.id) is none }
    }
  }

  // No listed item is a near copy of another.
  claim if succeeds {
    every group in result {
      every each in near_copies(collection, group.item.id) {
        every other in result { other.item.id != each.id }
      }
    }
  }

  recommend_folded(collection, feedback, limit)
}

pub fn print_sizes() {
  claim never panics

  var collection = Collection.new()
  collection.add("cubs", Map.of_pairs([("cat", 1)]))
  Console.print("{folded(collection, Feedback.new(["cat"]), 10).size}")
  Console.print("{copies_of(collection, "cubs").size}")
}
