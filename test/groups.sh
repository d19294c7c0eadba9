#!/bin/sh
# Checks what groups and getting ready cost on a full-size device, in an optimized build.
exec sh bench/run.sh groups
