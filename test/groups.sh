#!/bin/sh
# Checks what groups and getting ready cost on a full-size device, in an optimized build.
set -e
out=$(mktemp -d)
trap 'rm -rf "$out"' EXIT
stet build bench/groups.stet -o "$out/groups"
"$out/groups"
