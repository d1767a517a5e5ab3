#!/bin/sh
# Proves a separate project that claims SPEC.md's two promises about the query, some rules about
# reasons, and that own terms are found. That proves parts of the package again, by stricter rules,
# so it can fail even though the package's own proof passes. Only the parts that these claims need
# are proved again, so slow/importer.sh has the other rules that an importer can rely on.
#
# It then proves that README's first example doesn't panic, and nor do three functions that each
# make several calls. slow/never_panics.sh has more callers, each in a project of its own.
set -e
package=$(pwd)
folder=$(mktemp -d)
trap 'rm -rf "$folder"' EXIT

stet new "$folder/importer" tool empty
cd "$folder/importer"
stet add "$package" local/more_like_these
rm -f src/main.tests
cat > src/main.stet <<'END'
import local/more_like_these {
  Collection, Feedback, QueryTerm, Recommendation, build_query, recommend,
}

pub fn query_for(collection: Collection, feedback: Feedback) -> List<QueryTerm> {
  claim if succeeds {
    every term in feedback.starting_query { result.any(each => each.term == term) }
  }

  claim if succeeds {
    every each in result {
      each.is_own
        or each.weight <= 0.0
        or feedback.liked.any(id => collection.has_term(id, each.term))
    }
  }

  build_query(collection, feedback)
}

pub fn explained(collection: Collection, feedback: Feedback, limit: Size) -> List<Recommendation> {
  claim if succeeds {
    every item in result {
      every reason in item.reasons { collection.has_term(item.id, reason.term) }
    }
  }

  claim if succeeds {
    every item in result { item.reasons.all_distinct(reason => reason.term) }
  }

  claim if succeeds {
    every item in result {
      every reason in item.reasons {
        reason.contribution > 0.0 or not feedback.starting_query.has(reason.term)
      }
    }
  }

  recommend(collection, feedback, limit)
}

pub fn finds_own_terms(collection: Collection, feedback: Feedback, id: Str) -> Bool {
  claim if succeeds and feedback.disliked.is_empty() and feedback.mark_of(id) is none {
    result or not feedback.starting_query.any(term => collection.has_term(id, term))
  }

  items = recommend(collection, feedback)
  items.size == 10 or items.any(item => item.id == id)
}

fn main() {}
END
stet prove --thorough

awk '/^```stet/ { inside = 1; next } inside && /^```/ { exit } inside { print }
  inside && /^fn main/ { print "  claim never panics\n" }' "$package/README.md" > src/main.stet
grep -q 'claim never panics' src/main.stet
stet prove --thorough

cat > src/main.stet <<'END'
import local/more_like_these {
  Collection, Feedback, build_query, near_copies, recommend, recommend_folded,
}

pub fn twice(collection: Collection, feedback: Feedback) -> Bool {
  claim never panics

  recommend(collection, feedback, 5).is_empty() and recommend(collection, feedback, 10).is_empty()
}

pub fn both_lists(collection: Collection, feedback: Feedback) -> Bool {
  claim never panics

  recommend(collection, feedback).is_empty() and recommend_folded(collection, feedback).is_empty()
}

pub fn session(collection: Collection, edit feedback: Feedback, id: Str) -> Bool {
  claim never panics

  feedback.mark(id, :liked)
  query = build_query(collection, feedback)
  items = recommend(collection, feedback)
  feedback.withdraw(id)
  groups = recommend_folded(collection, feedback)
  copies = near_copies(collection, id)
  query.is_empty() and items.is_empty() and groups.is_empty() and copies.is_empty()
}

fn main() {}
END
stet prove --thorough
