#!/bin/sh
# Asks the built program, $PROGRAM, for more jobs than it may have files open. It runs in an empty
# folder.
set -e
. "$(dirname "$0")/helpers.sh"

make_college 3000
deliver $(seq 300 300 3000)

code=0
(ulimit -n 64; exec "$PROGRAM" catalog inbox out --deadline 0s --jobs 3000 > printed 2> log) \
  || code=$?
test $code = 1 || { tail -n 1 log; exit 1; }

# Every file that's there is imported, and the rest are called missing.
if grep -m 1 -v 'is missing$' out/report.txt; then exit 1; fi
expect_printed 10 '^accepted '
