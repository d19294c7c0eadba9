#!/bin/sh
# Checks the wear of a young device whose power fails just after each startup's last save.
set -e
out=$(mktemp -d)
trap 'rm -rf "$out"' EXIT
stet build bench/known_beats.stet -o "$out/known_beats"
"$out/known_beats" last_saves
