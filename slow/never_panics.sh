#!/bin/sh
# Proves that callers of the package don't panic, each in a project of its own. Last, it checks that
# one which may is refused.
#
# Run it from the project's top. With an empty cache it takes a few minutes.
set -e
. importers/projects.sh

for n in 1 2; do
  project_of_example $n
  stet release
  [ "$(out/main)" = "$(readme_block text $n)" ]
done

for caller in $(modules_in no_panics); do
  project_of "$caller"
  stet prove
done

# There's a function for each two calls, in either order, and one that makes any number of them.
new_project "Any calls" <<'END'
import local/more_like_these {
  Collection, Feedback, Mark, Options, Share, build_query, near_copies, recommend, recommend_folded,
}

pub data State { collection: Collection, feedback: Feedback }

pub data Input {
  id: Text,
  counts: Map<Text, Int>,
  mark: Mark,
  limit: Size,
  options: Options,
  threshold: Share,
}

fn main() {}
END
calls='state.collection.add(input.id, input.counts)
state.feedback.mark(input.id, input.mark)
state.feedback.withdraw(input.id)
_ = build_query(state.collection, state.feedback, input.options)
_ = recommend(state.collection, state.feedback, input.limit, input.options)
_ = recommend_folded(state.collection, state.feedback, input.limit, input.options, input.threshold)
_ = near_copies(state.collection, input.id, input.threshold)'
echo "$calls" | awk '{ call[NR] = $0 } END {
  head = "\npub fn %s(edit state: State, %s) {\n  claim never panics\n\n"
  for (a = 1; a <= NR; a++) for (b = 1; b <= NR; b++) {
    printf head "  %s\n  %s\n}\n", "pair_" a "_" b, "input: Input", call[a], call[b]
  }
  printf head "  for input in inputs {\n", "all_calls", "inputs: [Input]"
  for (a = 1; a <= NR; a++) print "    " call[a]
  print "  }\n}"
}' >> src/main.stet
stet prove

expect_refusal refused/first_score
