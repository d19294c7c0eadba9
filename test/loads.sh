#!/bin/sh
# Runs the full-size loads, each of which checks its own answers, in optimized builds.
exec sh bench/run.sh million_writes controller shapes
