#!/bin/sh
# Proves that callers of the package don't panic, each in a project of its own, since what a proof
# relies on depends on what else is in the program. Last, it checks that one which may is refused.
#
# Run it from the project's top. With an empty cache it takes a few minutes.
set -e
package=$(pwd)
folder=$(mktemp -d)
trap 'rm -rf "$folder"' EXIT

stet new "$folder/empty" tool empty
cd "$folder/empty"
stet add "$package" local/more_like_these
rm -f src/main.tests

# Moves to a new project, whose main.stet is the standard input.
new_project() {
  cp -R "$folder/empty" "$folder/$1"
  cd "$folder/$1"
  cat > src/main.stet
}

# Prints README's nth block in a language, and adds the claim to its main.
readme_block() {
  awk -v fence="\`\`\`$1" -v n="$2" '
    $0 == fence && ++seen == n { inside = 1; next }
    inside && /^```/ { exit }
    inside { print }
    inside && /^fn main/ { print "  claim never panics\n" }' "$package/README.md"
}

for n in 1 2; do
  new_project "example$n" <<END
$(readme_block stet $n)
END
  grep -q 'claim never panics' src/main.stet
  stet release
  [ "$(out/main)" = "$(readme_block text $n)" ]
done

new_project twice <<'END'
import local/more_like_these { Collection, Feedback, recommend }

pub fn twice(collection: Collection, feedback: Feedback) -> Bool {
  claim never panics

  recommend(collection, feedback, 5).is_empty() and recommend(collection, feedback, 10).is_empty()
}

fn main() {}
END
stet prove

new_project both_lists <<'END'
import local/more_like_these { Collection, Feedback, recommend, recommend_folded }

pub fn both_lists(collection: Collection, feedback: Feedback) -> Bool {
  claim never panics

  recommend(collection, feedback).is_empty() and recommend_folded(collection, feedback).is_empty()
}

fn main() {}
END
stet prove

new_project session <<'END'
import local/more_like_these {
  Collection, Feedback, build_query, near_copies, recommend, recommend_folded,
}

pub fn session(collection: Collection, edit feedback: Feedback, id: Str) -> Bool {
  claim never panics

  feedback.mark(id, :liked)
  query = build_query(collection, feedback)
  items = recommend(collection, feedback)
  feedback.withdraw(id)
  groups = recommend_folded(collection, feedback)
  copies = near_copies(collection, id)
  query.is_empty() and items.is_empty() and groups.is_empty() and copies.is_empty()
}

fn main() {}
END
stet prove

# There's a function for each two calls, in either order, and one that makes any number of them.
new_project any_calls <<'END'
import local/more_like_these {
  Collection, Feedback, Mark, Options, Share, build_query, near_copies, recommend, recommend_folded,
}

pub data State { collection: Collection, feedback: Feedback }

pub data Input {
  id: Text,
  counts: Map<Text, Int>,
  mark: Mark,
  limit: Size,
  options: Options,
  threshold: Share,
}

fn main() {}
END
calls='state.collection.add(input.id, input.counts)
state.feedback.mark(input.id, input.mark)
state.feedback.withdraw(input.id)
_ = build_query(state.collection, state.feedback, input.options)
_ = recommend(state.collection, state.feedback, input.limit, input.options)
_ = recommend_folded(state.collection, state.feedback, input.limit, input.options, input.threshold)
_ = near_copies(state.collection, input.id, input.threshold)'
echo "$calls" | awk '{ call[NR] = $0 } END {
  head = "\npub fn %s(edit state: State, %s) {\n  claim never panics\n\n"
  for (a = 1; a <= NR; a++) for (b = 1; b <= NR; b++) {
    printf head "  %s\n  %s\n}\n", "pair_" a "_" b, "input: Input", call[a], call[b]
  }
  printf head "  for input in inputs {\n", "all_calls", "inputs: [Input]"
  for (a = 1; a <= NR; a++) print "    " call[a]
  print "  }\n}"
}' >> src/main.stet
stet prove

new_project first_score <<'END'
import local/more_like_these { Collection, Feedback, recommend }

pub fn first_score(collection: Collection, feedback: Feedback) -> F64 {
  claim never panics

  recommend(collection, feedback)[0].score
}

fn main() {}
END
status=0
stet prove --thorough > report.txt 2>&1 || status=$?
[ "$status" = 3 ] && grep -q '^src/main.stet:4: this claim is false' report.txt || {
  cat report.txt
  exit 1
}
echo "The caller that reads the first item of an empty list is refused, as it should be."
