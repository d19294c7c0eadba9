#!/bin/sh
# Checks the saves and the wear with the smallest reserve, through short and long runs of power.
set -e
out=$(mktemp -d)
trap 'rm -rf "$out"' EXIT
stet build bench/known_beats.stet -o "$out/known_beats"
"$out/known_beats" tight_reserve
