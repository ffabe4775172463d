#!/bin/sh
# Gives the built program, $PROGRAM, long choices and long chains of them, in the shapes that would
# show a slow search or a deep recursion. It runs in an empty folder.
set -e
. "$(dirname "$0")/helpers.sh"

# The largest file here is under 8 MB, which this allows on any machine.
export STET_MEMORY=4G

# import EXIT_CODE AWK: imports the college that AWK describes. Department x never delivers.
import() {
  rm -rf catalog inbox out
  mkdir inbox
  awk '
    function put(text) { printf "%s", text > "inbox/m.outline" }
    function list(code, department) { print code, department > "catalog" }
    function unit(code) { list(code, "m"); put("unit " code " T\n") }
    function requires(words) { put("  requires " words "\n") }
    function long_choice(prefix, ending,    i) {
      put("  requires " prefix 0)
      for (i = 1; i < 50000; i++) put(" or " prefix i)
      put(ending "\n")
    }
    BEGIN { '"$2"'; put("end\n") }'

  # Each takes about a second. One that was quadratic would take minutes.
  code=0
  timeout 30 "$PROGRAM" catalog inbox out --deadline 0s > printed || code=$?
  test $code = "$1"
}

# expect_replaced BEGINNING PREFIX FIRST LAST: one line begins so, and then has just these codes.
expect_replaced() {
  { printf %s "$1"; seq -f " $2%.0f" "$3" "$4" | tr -d '\n'; echo; } > expected
  grep "^$1" printed | cmp - expected
}

# Every option of one choice is accepted, one at a time, while the unit waits for another choice.
import 0 '
  unit("A"); long_choice("B"); long_choice("C")
  for (i = 0; i < 50000; i++) unit("B" i)
  for (i = 49999; i >= 0; i--) unit("C" i)'
cmp inbox/m.outline out/accepted.outline

# Only the last option is accepted. Another unit has the same choice twice, with no such option.
import 1 '
  unit("A"); long_choice("B")
  unit("W"); long_choice("X"); long_choice("X")
  unit("B49999")
  for (i = 0; i < 50000; i++) list("X" i, "x")'
grep -qx '  requires B49999' out/accepted.outline
expect_printed 49999 "^narrowed A: option B.* isn't in the catalog$"
expect_printed 1 '^withdrawn W: requires X0 or .* or X49999, and none was accepted$'
expect_printed 3 '^withdrawn W: option X.* because x.outline failed$'
expect_printed 3 '^withdrawn W: option X[012] '
expect_replaced "withdrawn W: 49997 more options weren't accepted:" X 3 49999

# A narrowed unit loses 50,000 options of the catalog. A withdrawn one has them too, and only the
# option after them is from a failed file.
import 1 '
  unit("A"); long_choice("R", " or K")
  unit("W"); long_choice("R", " or X")
  unit("K"); list("X", "x")
  for (i = 0; i < 50000; i++) list("R" i, "m")'
expect_printed 4 '^narrowed A: '
expect_replaced "narrowed A: 49997 more options weren't accepted:" R 3 49999
expect_printed 6 '^withdrawn W: '
expect_replaced "withdrawn W: 49997 more options weren't accepted:" R 3 49999
expect_printed 1 '^withdrawn W: option X is withdrawn because x.outline failed$'
grep -v '^accepted ' printed | cmp - out/report.txt

# One unit has 50,000 choices, which are met one at a time, and another has as many that never are.
import 1 '
  unit("A"); for (i = 0; i < 50000; i++) requires("X or B" i)
  unit("R"); for (i = 0; i < 50000; i++) requires("R or TYPO" i)
  for (i = 0; i < 50000; i++) unit("B" i)
  list("X", "x")'
expect_printed 1 '^narrowed A: '
expect_printed 50000 '^rejected R: requires R or TYPO.*, and none was accepted$'
expect_printed 1 '^rejected R: option R leads back to it in a circle$'

# A circle of 150,000 choices has one way out, at its far end.
circle='
  for (i = 0; i < 150000; i++) {
    unit("C" i)
    requires(i < 149999 ? "TYPO or C" (i + 1) : "C0 or OUT")
  }'
import 1 "$circle; unit(\"OUT\")"
expect_printed 150001 '^accepted '
expect_printed 149999 "^narrowed C.*: option TYPO isn't in the catalog$"

# That way out's file fails.
import 1 "$circle; list(\"OUT\", \"x\")"
expect_printed 150000 '^withdrawn C.*: option C.* leads back to it in a circle$'
expect_printed 149999 ': its circle depends on x.outline, which failed$'

# A chain of 150,000 choices ends in a unit whose file failed.
import 1 '
  for (i = 0; i < 150000; i++) { unit("C" i); requires("C" (i + 1) " or TYPO") }
  list("C150000", "x")'
expect_printed 150000 '^withdrawn C.*: option C.* is withdrawn because x.outline failed$'
