#!/bin/sh
# Proves separate programs that rely on the package's claims, and on its not panicking. That proves
# parts of the package again by stricter rules, so it can fail even though the package's own proof
# passes. Last, it checks that a false claim is refused.
#
# Run it from the project's top. With an empty cache it takes a few minutes.
set -e
package=$(pwd)
folder=$(mktemp -d)
trap 'rm -rf "$folder"' EXIT

stet new "$folder/importer" tool empty
cd "$folder/importer"
stet add "$package" local/more_like_these
rm -f src/main.tests
cat > src/main.stet <<'END'
import local/more_like_these { Collection, Feedback, Mark, Recommendation, recommend }

pub fn items_for(collection: Collection, feedback: Feedback, limit: Size) -> List<Recommendation> {
  claim fails == (feedback.liked + feedback.disliked).any(id => not collection.has(id))
  claim if succeeds { result.size <= limit and result.all_distinct(item => item.id) }
  claim if succeeds {
    every item in result {
      collection.has(item.id) and feedback.mark_of(item.id) is none and item.score > 0.0
    }
  }

  claim if succeeds {
    every j in 0..result.size {
      every i in 0..j { result[i].score >= result[j].score }
    }
  }

  recommend(collection, feedback, limit)
}

pub fn mark_and_withdraw(edit feedback: Feedback, id: Str, mark: Mark) {
  claim feedback.mark_of(id) is none and feedback.starting_query == (old feedback).starting_query
  claim every other: Text {
    other == id or feedback.mark_of(other) == (old feedback).mark_of(other)
  }

  feedback.mark(id, mark)
  feedback.withdraw(id)
}

pub fn add_item(edit collection: Collection, id: Str, counts: Map<Text, Int>) {
  claim if fails { identical(collection, old collection) }
  claim if succeeds {
    every term: Text { collection.has_term(id, term) == ((counts.get(term) else 0) > 0) }
  }

  claim every other: Text {
    every term: Text {
      other == id or collection.has_term(other, term) == (old collection).has_term(other, term)
    }
  }

  collection.add(id, counts)
}

fn main() {
  claim never panics

  var collection = Collection.new()
  collection.add("cubs", Map.of_pairs([("cat", 1)]))
  Console.print(items_for(collection, Feedback.new(["cat"]), 10).map(item => item.id).join(" "))
}
END
stet prove --thorough

cat > src/main.stet <<'END'
import local/more_like_these {
  Collection, Feedback, Options, QueryTerm, Recommendation, build_query, recommend,
}

pub fn query_for(collection: Collection, feedback: Feedback, options: Options) -> List<QueryTerm> {
  claim fails == (feedback.liked + feedback.disliked).any(id => not collection.has(id))
  claim if succeeds { result.all_distinct(each => each.term) }
  claim if succeeds {
    every j in 0..result.size {
      every i in 0..j { result[i].weight >= result[j].weight }
    }
  }

  claim if succeeds {
    every term in feedback.starting_query {
      result.any(each => each.term == term and each.is_own and each.weight > 0.0)
    }
  }

  claim if succeeds {
    every each in result {
      each.is_own
        or each.weight <= 0.0
        or feedback.liked.any(id => collection.has_term(id, each.term))
    }
  }

  claim if succeeds {
    every each in result {
      each.weight >= 0.0 or feedback.disliked.any(id => collection.has_term(id, each.term))
    }
  }

  claim if succeeds {
    every each in result {
      each.is_own or collection.items_with(each.term) >= options.min_items
    }
  }

  claim if succeeds {
    every each in result {
      each.is_own or any id: Text {
        collection.has_term(id, each.term) and feedback.mark_of(id) is none
      }
    }
  }

  claim if succeeds {
    result.count(each => not each.is_own and each.weight > 0.0) <= options.max_added_terms
  }

  build_query(collection, feedback, options)
}

pub fn explained(collection: Collection, feedback: Feedback, limit: Size) -> List<Recommendation> {
  claim if succeeds {
    every item in result { item.reasons.all_distinct(reason => reason.term) }
  }

  claim if succeeds {
    every item in result {
      every reason in item.reasons {
        collection.has_term(item.id, reason.term)
          and (reason.contribution > 0.0 or not feedback.starting_query.has(reason.term))
      }
    }
  }

  recommend(collection, feedback, limit)
}

pub fn finds_own_terms(collection: Collection, feedback: Feedback, id: Str) -> Bool {
  claim if succeeds and feedback.disliked.is_empty() and feedback.mark_of(id) is none {
    result or not feedback.starting_query.any(term => collection.has_term(id, term))
  }

  items = recommend(collection, feedback)
  items.size == 10 or items.any(item => item.id == id)
}

fn main() {}
END
stet prove --thorough

cat > src/main.stet <<'END'
import local/more_like_these {
  Collection, Feedback, Mark, Options, QueryTerm, Recommendation, build_query, recommend,
}

// SPEC.md's two promises, each with no other claim to lean on.
pub fn keeps_own_terms(collection: Collection, feedback: Feedback) -> List<QueryTerm> {
  claim if succeeds {
    every term in feedback.starting_query { result.any(each => each.term == term) }
  }

  build_query(collection, feedback)
}

pub fn favors_liked_terms(collection: Collection, feedback: Feedback) -> List<QueryTerm> {
  claim if succeeds {
    every each in result {
      feedback.starting_query.has(each.term)
        or each.weight <= 0.0
        or feedback.liked.any(id => collection.has_term(id, each.term))
    }
  }

  build_query(collection, feedback)
}

pub fn tidy_query(collection: Collection, feedback: Feedback, options: Options) -> List<QueryTerm> {
  claim if succeeds {
    every j in 0..result.size {
      every i in 0..j { result[i].weight > result[j].weight or result[i].term < result[j].term }
    }
  }

  claim if succeeds {
    result.count(each => not each.is_own and not each.weight > 0.0) <= options.max_avoided_terms
  }

  claim if succeeds {
    every each in result {
      each.is_own
        or F64(collection.items_with(each.term)) / F64(collection.size()) <= options.max_share
    }
  }

  build_query(collection, feedback, options)
}

pub fn learns(
  collection: Collection,
  feedback: Feedback,
  options: Options,
  unmarked: Str,
  term: Str,
) -> List<QueryTerm> {
  spec items = collection.items_with(term)
  spec is_liked = feedback.liked.any(id => collection.has_term(id, term))
  spec is_disliked = feedback.disliked.any(id => collection.has_term(id, term))
  spec can_help = not feedback.starting_query.has(term)
    and not options.blocked_terms.has(term)
    and items >= options.min_items
    and F64(items) / F64(collection.size()) <= options.max_share
    and collection.has_term(unmarked, term)
    and feedback.mark_of(unmarked) is none

  claim if succeeds and can_help and is_liked and not is_disliked and options.liked_pull >= 1e-9 {
    result.any(each => each.term == term and each.weight > 0.0)
      or result.count(each => not each.is_own and each.weight > 0.0) == options.max_added_terms
  }

  build_query(collection, feedback, options)
}

pub fn fully_explained(collection: Collection, feedback: Feedback) -> List<Recommendation> {
  spec query = build_query(collection, feedback)

  claim if succeeds {
    every item in result {
      every j in 0..item.reasons.size {
        every i in 0..j { item.reasons[i].contribution >= item.reasons[j].contribution }
      }
    }
  }

  claim if succeeds {
    every item in result {
      every each in query {
        collection.has_term(item.id, each.term)
          == item.reasons.any(reason => reason.term == each.term)
      }
    }
  }

  claim if succeeds {
    every item in result {
      every reason in item.reasons {
        any each in query {
          each.term == reason.term
            and (0.0 <= reason.contribution <= 1.00001 * each.weight
              or 1.00001 * each.weight <= reason.contribution <= 0.0)
        }
      }
    }
  }

  recommend(collection, feedback)
}

pub fn add_and_count(edit collection: Collection, id: Str, counts: Map<Text, Int>) {
  claim fails == ((old collection).has(id) or counts.any((_, count) => count < 0))
  claim if succeeds {
    every term: Text {
      collection.items_with(term)
        == (old collection).items_with(term) + Int(collection.has_term(id, term))
    }
  }

  collection.add(id, counts)
}

pub fn leaves_no_trace(edit feedback: Feedback, id: Str, mark: Mark) {
  claim if (old feedback).mark_of(id) is none { identical(feedback, old feedback) }

  feedback.mark(id, mark)
  feedback.withdraw(id)
}

fn main() {}
END
stet prove --thorough

cat > src/main.stet <<'END'
import local/more_like_these { Collection, Feedback, Group, NearCopy, near_copies, recommend_folded }

pub fn copies_of(collection: Collection, id: Str) -> List<NearCopy> {
  claim fails == not collection.has(id)
  claim if succeeds {
    every each in result { each.id != id and each.likeness >= 0.8 }
  }

  near_copies(collection, id)
}

pub fn folded(collection: Collection, feedback: Feedback, limit: Size) -> List<Group> {
  claim if succeeds { result.size <= limit }
  claim if succeeds {
    every group in result {
      feedback.mark_of(group.item.id) is none
        and every each in group.copies { feedback.mark_of(each.item.id) is none }
    }
  }

  // No listed item is a near copy of another.
  claim if succeeds {
    every group in result {
      every each in near_copies(collection, group.item.id) {
        every other in result { other.item.id != each.id }
      }
    }
  }

  recommend_folded(collection, feedback, limit)
}

fn main() {
  claim never panics

  var collection = Collection.new()
  collection.add("cubs", Map.of_pairs([("cat", 1)]))
  Console.print("{folded(collection, Feedback.new(["cat"]), 10).size}")
  Console.print("{copies_of(collection, "cubs").size}")
}
END
stet prove --thorough

cat > src/main.stet <<'END'
import local/more_like_these {
  Collection, Feedback, Options, QueryTerm, Recommendation, build_query, recommend,
}

pub fn query_for(collection: Collection, feedback: Feedback, options: Options) -> List<QueryTerm> {
  claim if succeeds {
    every term in options.blocked_terms {
      result.any(each => each.term == term) == feedback.starting_query.has(term)
    }
  }

  build_query(collection, feedback, options)
}

pub fn explained(collection: Collection, feedback: Feedback, blocked: Text) -> List<Recommendation> {
  claim if succeeds and not feedback.starting_query.has(blocked) {
    every item in result {
      every reason in item.reasons { reason.term != blocked }
    }
  }

  recommend(collection, feedback, options: Options { blocked_terms: [blocked] })
}

// A program that blocks nothing needn't mention blocked terms.
pub fn learns(collection: Collection, feedback: Feedback, unmarked: Str, term: Str) -> List<QueryTerm> {
  spec items = collection.items_with(term)
  spec is_liked = feedback.liked.any(id => collection.has_term(id, term))
  spec is_disliked = feedback.disliked.any(id => collection.has_term(id, term))
  spec can_help = not feedback.starting_query.has(term)
    and items >= 2
    and F64(items) / F64(collection.size()) <= 0.5
    and collection.has_term(unmarked, term)
    and feedback.mark_of(unmarked) is none

  claim if succeeds and can_help and is_liked and not is_disliked {
    result.any(each => each.term == term and each.weight > 0.0)
      or result.count(each => not each.is_own and each.weight > 0.0) == 12
  }

  build_query(collection, feedback)
}

fn main() {}
END
stet prove --thorough

cat > src/main.stet <<'END'
import local/more_like_these { Collection, Feedback, QueryTerm, build_query }

pub fn query_for(collection: Collection, feedback: Feedback) -> List<QueryTerm> {
  claim if succeeds {
    every each in result { each.weight > 0.0 }
  }

  build_query(collection, feedback)
}

fn main() {}
END
# Few generated inputs give a negative weight, so a quick search may not find one.
status=0
stet prove --thorough > report.txt 2>&1 || status=$?
[ "$status" = 3 ] && grep -q '^src/main.stet:4: this claim is false' report.txt || {
  cat report.txt
  exit 1
}
echo "The claim that every weight is positive is refused, as it should be."
