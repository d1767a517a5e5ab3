#!/bin/sh
# Fails if a long query takes too long to rank and explain many items.
set -e
mkdir -p tmp
stet build bench/long_queries.stet -o tmp/long_queries
tmp/long_queries
