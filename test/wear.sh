#!/bin/sh
# Wears down many devices through frequent cuts, in an optimized build.
exec sh bench/run.sh wear_under_cuts
