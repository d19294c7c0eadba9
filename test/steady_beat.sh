#!/bin/sh
# Checks the wear of a large device that's cut after the same long run every time.
set -e
out=$(mktemp -d)
trap 'rm -rf "$out"' EXIT
stet build bench/known_beats.stet -o "$out/known_beats"
"$out/known_beats" steady_beat
