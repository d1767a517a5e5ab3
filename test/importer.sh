#!/bin/sh
# Proves a small separate project that calls the package. That proves the package's `proved require`
# lines again, by stricter rules, so it can fail even though the package's own proof passes.
# slow/importer.sh has the other rules that an importer can rely on.
set -e
package=$(pwd)
folder=$(mktemp -d)
trap 'rm -rf "$folder"' EXIT

stet new "$folder/importer" tool empty
cd "$folder/importer"
stet add "$package" local/more_like_these
rm -f src/main.tests
cat > src/main.stet <<'END'
import local/more_like_these { Collection, Feedback, Recommendation, recommend }

pub fn items_for(collection: Collection, feedback: Feedback) -> List<Recommendation> {
  claim fails == (feedback.liked + feedback.disliked).any(id => not collection.has(id))

  recommend(collection, feedback)
}

fn main() {}
END
stet prove --thorough
