#!/bin/sh
# Has calls on some files hang, while the built program, $PROGRAM, has a low limit on open files.
# Only a real call keeps its file open once it's given up on. It runs in an empty folder.
set -e
. "$(dirname "$0")/helpers.sh"
skip_without_strace

# enter_college FOLDER COUNT: goes to a new folder, in which so many departments have a whole file.
enter_college() {
  mkdir -p "$1/hanging"
  cd "$1"
  ln -s hanging inbox
  make_whole_college "$2"
}

# mend_after SECONDS: from then on, new calls are answered, though those that hung still hang.
mend_after() {
  cp -r hanging mended
  ln -s mended next
  { sleep "$1"; mv -T next inbox; } &
}

# run_import LIMIT HUNG CALLS TIME OPTION...: those calls hang so long on the first HUNG files.
run_import() {
  limit=$1 calls=$3 time=$4
  paths=$(seq "$2" | sed "s|.*|-P $(pwd -P)/hanging/d&.outline|")
  shift 4
  code=0
  (
    ulimit -n "$limit"
    exec strace -f -o /dev/null $paths -e trace="$calls" -e inject="$calls:delay_enter=$time" \
      "$PROGRAM" catalog inbox out --read-timeout 500ms "$@"
  ) > printed 2> log || code=$?
}

# expect_withdrawn COUNT: the first so many files gave no answer, and the rest were imported.
expect_withdrawn() {
  test $code = $(($1 > 0)) || { echo "$PWD: exit code $code"; grep ^outline-import log; exit 1; }
  seq "$1" | sed 's/.*/withdrawn U&: d&.outline is unreadable (no answer in 500ms)/' \
    | diff - out/report.txt
}

reads=read,pread64,preadv,preadv2

# An eighth of the limit may hang, in any call, with any number of jobs.
hang_to_the_end() {
  enter_college "$1-$2-$3" $(($1 / 8 + 10))
  run_import "$1" $(($1 / 8)) "$2" 30s --jobs "$3" --deadline 15s
  expect_withdrawn $(($1 / 8))
}

# Files that answer again are imported, even though there was no room to try them meanwhile.
answer_by_the_deadline() {
  enter_college by_the_deadline 18
  mend_after 12
  run_import 64 8 $reads 30s --deadline 15s
  expect_withdrawn 0
}

# answer_early LIMIT TIME: while there's room, or once there is again, that needs no deadline.
answer_early() {
  enter_college "early-$1" 18
  mend_after 2
  began=$(date +%s)
  run_import "$1" 8 $reads "$2" --deadline 50s
  expect_withdrawn 0
  test $(($(date -r out/report.txt +%s) - began)) -lt 25 || { echo "$PWD: too late"; exit 1; }
}

# strace sits out each hang, so the cases run side by side.
start() { "$@" & cases="$cases $!"; }
start hang_to_the_end 320 $reads 50
start hang_to_the_end 64 $reads 50
start hang_to_the_end 64 $reads 2
start hang_to_the_end 64 /stat 50
start answer_by_the_deadline
start answer_early 1024 30s
start answer_early 64 5s

failed=0
for pid in $cases; do wait "$pid" || failed=1; done
exit $failed
