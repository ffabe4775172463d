#!/bin/sh
# Has renames in OUT hold up the built program, $PROGRAM, for longer than --read-timeout, while it's
# making its last reads of whole files. It runs in an empty folder.
set -e
strace -o /dev/null true || { echo "it needs strace" > "$SKIP_FILE"; exit 0; }

mkdir inbox
for i in $(seq 40); do
  echo "U$i d$i" >> catalog
  printf 'unit U%s Title\nend\n' "$i" > "inbox/d$i.outline"
done

# The 4th rename stalls, and then every 9th.
strace -f -o trace -e trace=/^rename -e inject=/^rename:delay_enter=2500ms:when=4+9 \
  "$PROGRAM" catalog inbox out --deadline 0s --read-timeout 2s > printed 2> log \
  || { cat log out/report.txt; exit 1; }
grep -q DELAYED trace
test "$(grep -c '^accepted ' printed)" = 40
