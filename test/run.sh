#!/bin/sh
# Tests the built program, $PROGRAM, with real files. It runs in an empty folder.
set -e

printf 'MATH1 math\n' > catalog
test "$("$PROGRAM" catalog)" = math.outline
