#!/bin/sh
# Runs the named benchmarks in optimized builds, as in `sh bench/run.sh groups shapes`. Start it in
# the package's folder.
set -e
out=$(mktemp -d)
trap 'rm -rf "$out"' EXIT
for name in "$@"; do
  stet build "bench/$name.stet" -o "$out/$name"
  "$out/$name"
done
