#!/bin/sh
# Fails if folding takes too long for items that share a template.
set -e
mkdir -p tmp
stet build bench/templates.stet -o tmp/templates
tmp/templates
