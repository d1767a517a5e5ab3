#!/bin/sh
# Fails if any claim is only proved "for values that code can hold". Such a claim gives code a
# proof's string without testing its size. An importer's proof doesn't take that for granted, so it
# may be refused at that line, whichever of its calls happens to lead there.
set -e
folder=$(mktemp -d)
trap 'rm -rf "$folder"' EXIT

cp -R ./*.stet src proofs "$folder"
cd "$folder"

# This lemma has the fault, to show that stet still reports it in those words.
cat > faulty.stet <<'END'
fn is_long(text: Str) -> Bool { text.size > 9 }

pub proof fn has_a_size(text: Str) { claim is_long(text) == (text.size > 9) }
END

stet prove --thorough -v > report.txt 2>&1 || {
  cat report.txt
  exit 1
}

grep ': proved, for values that code can hold' report.txt | cut -d ' ' -f 1 > found.txt
echo 'faulty.stet:3:' | diff - found.txt || {
  echo 'Only faulty.stet should be proved just "for values that code can hold".'
  exit 1
}
