#!/bin/sh
# Times writes and mounts in a development build, as users run their own programs and tests.
set -e
stet run bench/page_sizes.stet
stet run bench/mounts.stet
