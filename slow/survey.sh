#!/bin/sh
# Measures the worst wear, report and stall over thousands of drawn devices, for the README's Limits.
set -e
out=$(mktemp -d)
trap 'rm -rf "$out"' EXIT
stet build bench/survey.stet -o "$out/survey"
"$out/survey"
