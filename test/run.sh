#!/bin/sh
# Tests the built program, $PROGRAM, with real files. It runs in an empty folder.
set -e

mkdir inbox
printf 'MATH1 math\n' > catalog
printf 'unit MATH1 Calculus\nend\n' > inbox/math.outline
test "$("$PROGRAM" catalog inbox out)" = 'accepted MATH1'
