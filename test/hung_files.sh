#!/bin/sh
# Has calls on some files hang, while the built program, $PROGRAM, has a low limit on open files.
# Only a real call keeps its file open once it's given up on. It runs in an empty folder.
set -e
strace -o /dev/null true || { echo "it needs strace" > "$SKIP_FILE"; exit 0; }

# make_college FOLDER COUNT: goes to a new folder, in which so many departments have a whole file.
make_college() {
  mkdir -p "$1/inbox"
  cd "$1"
  for i in $(seq "$2"); do
    echo "U$i d$i" >> catalog
    printf 'unit U%s Title\nend\n' "$i" > "inbox/d$i.outline"
  done
}

# run_import LIMIT HUNG CALLS OPTION...: those calls hang on the first HUNG files, for the whole run.
run_import() {
  limit=$1 calls=$3
  paths=$(seq "$2" | sed "s|.*|-P $(pwd -P)/inbox/d&.outline|")
  shift 3
  code=0
  (
    ulimit -n "$limit"
    exec strace -f -o /dev/null $paths -e trace="$calls" -e inject="$calls":delay_enter=25s \
      "$PROGRAM" catalog inbox out --read-timeout 500ms "$@"
  ) > printed 2> log || code=$?
}

# expect_withdrawn COUNT: the first so many files gave no answer, and the rest were imported.
expect_withdrawn() {
  test $code = $(($1 > 0)) || { echo "$PWD: exit code $code"; grep ^outline-import log; exit 1; }
  seq "$1" | sed 's/.*/withdrawn U&: d&.outline is unreadable (no answer in 500ms)/' \
    | diff - out/report.txt
}

reads=read,pread64,preadv,preadv2

make_college forty 50
run_import 320 40 $reads --jobs 50 --deadline 10s
expect_withdrawn 40
