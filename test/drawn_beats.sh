#!/bin/sh
# Puts drawn devices through drawn beats of short and long runs of power, in an optimized build.
set -e
out=$(mktemp -d)
trap 'rm -rf "$out"' EXIT
stet build bench/drawn_beats.stet -o "$out/drawn_beats"
"$out/drawn_beats"
