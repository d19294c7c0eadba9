#!/bin/sh
# Wears down many devices through frequent cuts, in an optimized build.
set -e
out=$(mktemp -d)
trap 'rm -rf "$out"' EXIT
stet build bench/wear_under_cuts.stet -o "$out/wear_under_cuts"
"$out/wear_under_cuts"
