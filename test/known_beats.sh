#!/bin/sh
# Checks the saves and the wear under beats of cuts that are hard on them, in an optimized build.
exec sh bench/run.sh known_beats
