#!/bin/sh
# Proves, in separate projects, the few things that an importer most needs. slow/importer.sh and
# slow/never_panics.sh have the rest. This takes a few seconds, or some minutes if Stet's cache
# doesn't have the package.
set -e
. importers/projects.sh

project_of query/promises reasons/distinct_terms lists/own_terms_are_found
stet prove --thorough

project_of_example 1
stet prove --thorough

project_of $(modules_in no_panics)
stet prove --thorough
