#!/bin/sh
# Checks the wear of a large device whose short and long runs of power take turns.
set -e
out=$(mktemp -d)
trap 'rm -rf "$out"' EXIT
stet build bench/known_beats.stet -o "$out/known_beats"
"$out/known_beats" short_and_long
