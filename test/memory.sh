#!/bin/sh
# Gives the built program, $PROGRAM, files that take many times their size in memory. It runs in an
# empty folder.
set -e
export STET_MEMORY=256M

mkdir inbox
printf 'ART1 art\nMATH1 math\n' > catalog
printf 'unit ART1 Drawing\nend\n' > inbox/art.outline
{ yes x | head -c 20000000; echo end; } > inbox/math.outline

code=0
"$PROGRAM" catalog inbox out --deadline 0s > printed 2> log || code=$?
test $code = 1 || { head -n 1 log; exit 1; }
test "$(cat out/accepted.outline)" = "$(cat inbox/art.outline)"
test "$(cat out/report.txt)" = "withdrawn MATH1: math.outline is unreadable (it's too large)"
