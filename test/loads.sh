#!/bin/sh
# Runs the full-size loads, each of which checks its own answers, in optimized builds.
set -e
out=$(mktemp -d)
trap 'rm -rf "$out"' EXIT
for load in million_writes controller shapes; do
  stet build "bench/$load.stet" -o "$out/$load"
  "$out/$load"
done
