#!/bin/sh
# Proves a separate project that claims SPEC.md's two promises about the query. That proves parts of
# the package again, by stricter rules, so it can fail even though the package's own proof passes.
# slow/importer.sh has the other rules that an importer can rely on.
set -e
package=$(pwd)
folder=$(mktemp -d)
trap 'rm -rf "$folder"' EXIT

stet new "$folder/importer" tool empty
cd "$folder/importer"
stet add "$package" local/more_like_these
rm -f src/main.tests
cat > src/main.stet <<'END'
import local/more_like_these { Collection, Feedback, QueryTerm, build_query }

pub fn query_for(collection: Collection, feedback: Feedback) -> List<QueryTerm> {
  claim if succeeds {
    every term in feedback.starting_query { result.any(each => each.term == term) }
  }

  claim if succeeds {
    every each in result {
      each.is_own
        or each.weight <= 0.0
        or feedback.liked.any(id => collection.has_term(id, each.term))
    }
  }

  build_query(collection, feedback)
}

fn main() {}
END
stet prove --thorough
