#!/bin/sh
# Suspends the built program, $PROGRAM, for longer than --read-timeout, again and again, while it's
# making its last reads of whole files. It runs in an empty folder.
set -e
. "$(dirname "$0")/helpers.sh"

make_whole_college 2000

: > printed
"$PROGRAM" catalog inbox out --deadline 0s --read-timeout 2s > printed 2> log &
worker=$!

# Once the output has grown, the reads are under way.
for _ in 1 2 3; do
  size=$(wc -c < printed)
  while [ "$(wc -c < printed)" = "$size" ] && kill -0 "$worker" 2> /dev/null; do sleep 0.01; done
  kill -STOP "$worker" 2> /dev/null || break
  sleep 2.5
  kill -CONT "$worker" 2> /dev/null || break
done

wait "$worker" || { cat log out/report.txt; exit 1; }
expect_printed 2000 '^accepted '
