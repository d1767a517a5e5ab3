#!/bin/sh
# Runs the benchmark on 100,000 items. It fails unless nine in ten results are on the liked topic.
set -e
mkdir -p tmp
stet build bench/main.stet -o tmp/bench
tmp/bench 100000
