#!/bin/sh
# Proves each module of importers/ that relies on the package's rules, first in a project of its
# own and then with all the others. Last, it checks that a false claim is refused.
#
# Run it from the project's top. With an empty cache it takes a few minutes.
set -e
. importers/projects.sh

rules=$(modules_in collection marks query lists reasons)
for rule in $rules; do
  project_of "$rule"
  stet prove --thorough
done

project_of $rules
stet prove --thorough

expect_refusal refused/positive_weights
