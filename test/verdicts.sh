#!/bin/sh
# Reads the prover's verdicts, and fails in two cases that the prover itself lets pass:
# - A claim is only proved "for values that code can hold". It gives code a proof's string without
#   testing its size, so an importer's proof may be refused at that line (src/strings.stet).
# - A claim of `build_query` or `recommend` rests on std's assumed claims.
set -e
folder=$(mktemp -d)
trap 'rm -rf "$folder"' EXIT

cp -R ./*.stet src proofs "$folder"
cd "$folder"

# This lemma has the fault, to show that stet still reports it in those words.
cat > faulty.stet <<'END'
fn is_long(text: Str) -> Bool { text.size > 9 }

pub proof fn has_a_size(text: Str) { claim is_long(text) == (text.size > 9) }
END

stet prove --thorough -v > report.txt 2>&1 || {
  cat report.txt
  exit 1
}

grep ': proved, for values that code can hold' report.txt | cut -d ' ' -f 1 > found.txt
echo 'faulty.stet:3:' | diff - found.txt || {
  echo 'Only faulty.stet should be proved just "for values that code can hold".'
  exit 1
}

# The folded list's claims do rest on them, which shows that stet still reports it in those words.
assuming=$(sed -n 's/^more_like_these.stet:\([0-9]*\): .*`assumed` claims.*/\1/p' report.txt |
  while read -r line; do
    head -n "$line" more_like_these.stet | sed -n 's/^pub fn \([a-z_]*\).*/\1/p' | tail -n 1
  done | sort -u | paste -s -d ' ' -)
[ "$assuming" = 'near_copies recommend_folded' ] || {
  echo "Only near_copies and recommend_folded should rest on assumed claims. These do: $assuming"
  exit 1
}
