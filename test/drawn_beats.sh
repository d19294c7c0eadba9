#!/bin/sh
# Puts drawn devices through drawn beats of short and long runs of power, in an optimized build.
exec sh bench/run.sh drawn_beats
