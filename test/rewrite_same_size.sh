#!/bin/sh
# Switches a file between two versions of the same size and date, by `cp -p`, while the built
# program, $PROGRAM, is reading it. Even one real read can return parts of both, which a simulated
# one can't. It runs in an empty folder.
set -e
. "$(dirname "$0")/helpers.sh"

# keep_doing COMMAND...: repeats it in the background, until `stop_writer`.
keep_doing() {
  touch writing
  while [ -e writing ]; do "$@"; done &
}

stop_writer() { rm -f writing; wait; }
trap stop_writer EXIT

switch_versions() { cp -p old file; cp -p new file; }
add_comment() { echo '#' >> file; }

for version in old new; do { seq 3000 | sed "s/.*/unit U& $version/"; echo end; } > $version; done
touch -d yesterday old
touch -r old new

cp -p old file
make_linked_college 300 file

old=$(cksum < old)
new=$(cksum < new)
keep_doing switch_versions
for _ in $(seq 8); do
  rm -rf out
  "$PROGRAM" catalog inbox out --jobs 40 --deadline 1s > printed 2> log || test $? = 1
  for copy in out/received/*; do test ! -e "$copy" || echo "$copy"; done | xargs -r cksum >> sums
done
stop_writer

# Each copy is of one version or the other.
test -s sums
if grep -v -e "^$old " -e "^$new " sums; then exit 1; fi

# There's no wait for a file to be quiet, so one whose outline stays the same is imported at once.
rm -rf out
head -n 20 catalog > few
keep_doing add_comment
"$PROGRAM" few inbox out --deadline 0s > printed || test $? = 1
expect_printed 20 '^accepted '
