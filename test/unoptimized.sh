#!/bin/sh
# Times writes in a development build, which is how users run their own programs and tests.
exec stet run bench/page_sizes.stet
