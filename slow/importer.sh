#!/bin/sh
# Proves a separate project that relies on the package's claims, and on its not panicking.
# That proves parts of the package again by stricter rules, so it can fail even though the package's
# own proof passes.
#
# With --all it also relies on the rules about the query, the reasons and own terms. That fails
# today, as README.md says.
#
# Run it from the project's top. With an empty cache it takes over a minute.
set -e
package=$(pwd)
folder=$(mktemp -d)
trap 'rm -rf "$folder"' EXIT

stet new "$folder/importer" tool empty
cd "$folder/importer"
stet add "$package" local/more_like_these
rm -f src/main.tests
cat > src/main.stet <<'END'
import local/more_like_these { Collection, Feedback, Mark, Recommendation, recommend }

pub fn items_for(collection: Collection, feedback: Feedback, limit: Size) -> List<Recommendation> {
  claim fails == (feedback.liked + feedback.disliked).any(id => not collection.has(id))
  claim if succeeds { result.size <= limit and result.all_distinct(item => item.id) }
  claim if succeeds {
    every item in result {
      collection.has(item.id) and feedback.mark_of(item.id) is none and item.score > 0.0
    }
  }

  claim if succeeds {
    every j in 0..result.size {
      every i in 0..j { result[i].score >= result[j].score }
    }
  }

  recommend(collection, feedback, limit)
}

pub fn mark_and_withdraw(edit feedback: Feedback, id: Str, mark: Mark) {
  claim feedback.mark_of(id) is none and feedback.starting_query == (old feedback).starting_query
  claim every other: Text {
    other == id or feedback.mark_of(other) == (old feedback).mark_of(other)
  }

  feedback.mark(id, mark)
  feedback.withdraw(id)
}

pub fn add_item(edit collection: Collection, id: Str, counts: Map<Text, Int>) {
  claim if fails { identical(collection, old collection) }
  claim if succeeds {
    every term: Text { collection.has_term(id, term) == ((counts.get(term) else 0) > 0) }
  }

  claim every other: Text {
    every term: Text {
      other == id or collection.has_term(other, term) == (old collection).has_term(other, term)
    }
  }

  collection.add(id, counts)
}

fn main() {
  claim never panics

  var collection = Collection.new()
  collection.add("cubs", Map.of_pairs([("cat", 1)]))
  Console.print(items_for(collection, Feedback.new(["cat"]), 10).map(item => item.id).join(" "))
}
END
stet prove --thorough
[ "$1" = --all ] || exit 0

cat > src/main.stet <<'END'
import local/more_like_these {
  Collection, Feedback, Options, QueryTerm, Recommendation, build_query, recommend,
}

pub fn query_for(collection: Collection, feedback: Feedback, options: Options) -> List<QueryTerm> {
  claim fails == (feedback.liked + feedback.disliked).any(id => not collection.has(id))
  claim if succeeds { result.all_distinct(each => each.term) }
  claim if succeeds {
    every j in 0..result.size {
      every i in 0..j { result[i].weight >= result[j].weight }
    }
  }

  claim if succeeds {
    every term in feedback.starting_query {
      result.any(each => each.term == term and each.is_own and each.weight > 0.0)
    }
  }

  claim if succeeds {
    every each in result {
      each.is_own
        or each.weight <= 0.0
        or feedback.liked.any(id => collection.has_term(id, each.term))
    }
  }

  claim if succeeds {
    every each in result {
      each.weight >= 0.0 or feedback.disliked.any(id => collection.has_term(id, each.term))
    }
  }

  claim if succeeds {
    every each in result {
      each.is_own or collection.items_with(each.term) >= options.min_items
    }
  }

  claim if succeeds {
    every each in result {
      each.is_own or any id: Text {
        collection.has_term(id, each.term) and feedback.mark_of(id) is none
      }
    }
  }

  claim if succeeds {
    result.count(each => not each.is_own and each.weight > 0.0) <= options.max_added_terms
  }

  build_query(collection, feedback, options)
}

pub fn explained(collection: Collection, feedback: Feedback, limit: Size) -> List<Recommendation> {
  claim if succeeds {
    every item in result { item.reasons.all_distinct(reason => reason.term) }
  }

  claim if succeeds {
    every item in result {
      every reason in item.reasons {
        collection.has_term(item.id, reason.term)
          and (reason.contribution > 0.0 or not feedback.starting_query.has(reason.term))
      }
    }
  }

  recommend(collection, feedback, limit)
}

pub fn finds_own_terms(collection: Collection, feedback: Feedback, id: Str) -> Bool {
  claim if succeeds and feedback.disliked.is_empty() and feedback.mark_of(id) is none {
    result or not feedback.starting_query.any(term => collection.has_term(id, term))
  }

  items = recommend(collection, feedback)
  items.size == 10 or items.any(item => item.id == id)
}

fn main() {}
END
stet prove --thorough
