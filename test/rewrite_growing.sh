#!/bin/sh
# Rewrites a file with ever longer versions, by `cp`, while the built program, $PROGRAM, is reading
# it. A simulated read is too brief for that. It runs in an empty folder.
set -e
. "$(dirname "$0")/helpers.sh"

# write_version N: its first and last units have N for a title, and it's longer than the one before.
# The comment between them makes it too long to be read in one piece.
head -c 600000 /dev/zero | tr '\0' '#' > comment
write_version() {
  { echo "unit FIRST $1"; cat comment; printf "%$1s\nunit LAST $1\nend\n" ''; } > next
  cp next file
}

write_version 1
make_linked_college 300 file

"$PROGRAM" catalog inbox out --jobs 40 > printed 2> log &
worker=$!
for version in $(seq 2 200); do write_version "$version"; done
wait "$worker" || test $? = 1

# Each copy is of one version or another, and never of parts of two.
test "$(ls out/received | wc -l)" = 300
awk '
  $2 == "FIRST" { version = $3 }
  $2 == "LAST" && $3 != version { print FILENAME, "mixes versions", version, "and", $3; mixed = 1 }
  END { exit mixed }' out/received/*
