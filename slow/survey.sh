#!/bin/sh
# Measures the worst wear, report and stall over thousands of drawn devices, for the README's Limits.
exec sh bench/run.sh survey
