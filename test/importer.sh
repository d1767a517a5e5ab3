#!/bin/sh
# Proves a separate project that claims SPEC.md's two promises about the query, some rules about
# reasons, and that own terms are found. That proves parts of the package again, by stricter rules,
# so it can fail even though the package's own proof passes. Only the parts that these claims need
# are proved again, so slow/importer.sh has the other rules that an importer can rely on.
set -e
package=$(pwd)
folder=$(mktemp -d)
trap 'rm -rf "$folder"' EXIT

stet new "$folder/importer" tool empty
cd "$folder/importer"
stet add "$package" local/more_like_these
rm -f src/main.tests
cat > src/main.stet <<'END'
import local/more_like_these {
  Collection, Feedback, QueryTerm, Recommendation, build_query, recommend,
}

pub fn query_for(collection: Collection, feedback: Feedback) -> List<QueryTerm> {
  claim if succeeds {
    every term in feedback.starting_query { result.any(each => each.term == term) }
  }

  claim if succeeds {
    every each in result {
      each.is_own
        or each.weight <= 0.0
        or feedback.liked.any(id => collection.has_term(id, each.term))
    }
  }

  build_query(collection, feedback)
}

pub fn explained(collection: Collection, feedback: Feedback, limit: Size) -> List<Recommendation> {
  claim if succeeds {
    every item in result {
      every reason in item.reasons { collection.has_term(item.id, reason.term) }
    }
  }

  claim if succeeds {
    every item in result { item.reasons.all_distinct(reason => reason.term) }
  }

  claim if succeeds {
    every item in result {
      every reason in item.reasons {
        reason.contribution > 0.0 or not feedback.starting_query.has(reason.term)
      }
    }
  }

  recommend(collection, feedback, limit)
}

pub fn finds_own_terms(collection: Collection, feedback: Feedback, id: Str) -> Bool {
  claim if succeeds and feedback.disliked.is_empty() and feedback.mark_of(id) is none {
    result or not feedback.starting_query.any(term => collection.has_term(id, term))
  }

  items = recommend(collection, feedback)
  items.size == 10 or items.any(item => item.id == id)
}

fn main() {}
END
stet prove --thorough
