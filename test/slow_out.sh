#!/bin/sh
# Has renames in OUT hold up the built program, $PROGRAM, for longer than --read-timeout, while it's
# making its last reads of whole files. It runs in an empty folder.
set -e
. "$(dirname "$0")/helpers.sh"
skip_without_strace

make_whole_college 40

# The 4th rename stalls, and then every 9th.
strace -f -o trace -e trace=/^rename -e inject=/^rename:delay_enter=2500ms:when=4+9 \
  "$PROGRAM" catalog inbox out --deadline 0s --read-timeout 2s > printed 2> log \
  || { cat log out/report.txt; exit 1; }
grep -q DELAYED trace
expect_printed 40 '^accepted '
