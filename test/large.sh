#!/bin/sh
# Runs the benchmark on 100,000 items. It fails unless nine in ten results are on the liked topic,
# no blocked term is a reason, and the folded lists are the same as the plain ones, since these
# items have no near copies.
set -e
mkdir -p tmp
stet build bench/main.stet -o tmp/bench
tmp/bench 100000
