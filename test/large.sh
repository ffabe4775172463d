#!/bin/sh
# Gives the built program, $PROGRAM, far more than a college has, in the shapes that would show a
# slow search or a deep recursion. It runs in an empty folder.
set -e
. "$(dirname "$0")/helpers.sh"

# The largest file here is under 2 MB, and this allows 4 MB on any machine.
export STET_MEMORY=2G

n=50000
mkdir inbox
awk -v n=$n '
  function describe(code, department, prerequisite,    file) {
    print code, department > "catalog"
    file = "inbox/" department ".outline"
    if (file != open_file) { end_file(); open_file = file }
    print "unit", code, "Title" > file
    if (prerequisite != "") print "  requires", prerequisite > file
  }
  function end_file() { if (open_file != "") { print "end" > open_file; close(open_file) } }
  BEGIN {
    # One unit needs every unit of a chain, which crosses 200 files and is listed from its far end.
    describe("TOP", "top", "")
    for (i = 0; i < n; i++) print "  requires C" i > open_file
    for (i = n - 1; i >= 0; i--) describe("C" i, "chain" int(i * 200 / n), i ? "C" (i - 1) : "")
    for (i = 0; i < n; i++) describe("R" i, "ring", "R" (i + 1) % n)
    for (i = 0; i < n; i++) describe("W" i, "withdrawn", i ? "W" (i - 1) : "A0")
    end_file()
    for (i = 0; i < 2000; i++) print "A" i, "absent" i > "catalog"
  }'

# There are more departments than the worker may have files open.
code=0
(ulimit -n 256; exec "$PROGRAM" catalog inbox out --deadline 1s > printed 2> log) || code=$?
test $code = 1

expect_printed $((n + 1)) '^accepted '
test "$(grep '^accepted ' printed | tail -n 1)" = 'accepted TOP'
test "$(grep -c '^rejected R.* in a circle$' out/report.txt)" = $n
test "$(grep -c '^withdrawn W.* because absent0.outline failed$' out/report.txt)" = $n
test "$(grep -c '^withdrawn A.* is missing$' out/report.txt)" = 2000
grep '^[RWA]' catalog | cut -d ' ' -f 1 > expected
cut -d ' ' -f 2 out/report.txt | tr -d : | cmp - expected

# One unit of the ring now needs one whose file failed, so each of the others gets a line for it.
awk '{ print } $0 == "unit R0 Title" { print "  requires A7" }' inbox/ring.outline > ring
mv ring inbox/ring.outline
code=0
"$PROGRAM" catalog inbox again --deadline 0s > printed || code=$?
test $code = 1

test "$(grep -c '^withdrawn R.* in a circle$' again/report.txt)" = $n
test "$(grep -c ': its circle depends on absent7.outline, which failed$' again/report.txt)" = $((n - 1))
grep -qx 'withdrawn R0: requires A7, which is withdrawn because absent7.outline failed' again/report.txt
