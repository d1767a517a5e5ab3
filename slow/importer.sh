#!/bin/sh
# Proves a separate project that relies on the package's claims, and on its not panicking.
# That proves parts of the package again by stricter rules, so it can fail even though the package's
# own proof passes.
# Run it from the project's top. With an empty cache it takes over a minute.
set -e
package=$(pwd)
folder=$(mktemp -d)
trap 'rm -rf "$folder"' EXIT

stet new "$folder/importer" tool empty
cd "$folder/importer"
stet add "$package" local/more_like_these
rm -f src/main.tests
cat > src/main.stet <<'END'
import local/more_like_these { Collection, Feedback, recommend }

fn unmarked_ids(collection: Collection, feedback: Feedback) -> List<Text> {
  claim if succeeds {
    every id in result { feedback.mark_of(id) is none }
  }

  recommend(collection, feedback).map(item => item.id)
}

pub fn finds_own_terms(collection: Collection, feedback: Feedback, id: Str) -> Bool {
  claim if succeeds and feedback.disliked.is_empty() and feedback.mark_of(id) is none {
    result or not feedback.starting_query.any(term => collection.has_term(id, term))
  }

  items = recommend(collection, feedback)
  items.size == 10 or items.any(item => item.id == id)
}

fn main() {
  claim never panics

  var collection = Collection.new()
  collection.add("cubs", Map.of_pairs([("cat", 1)]))
  Console.print(unmarked_ids(collection, Feedback.new(["cat"])).join(" "))
}
END
stet prove --thorough
