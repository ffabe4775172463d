#!/bin/sh
# Stops the built program, $PROGRAM, with real signals, and has it pick up again. Its inbox also has
# a pipe, a link, a folder and a huge file, which it can't read. It runs in an empty folder.
set -e

# wait_for TEST...: waits up to 30 seconds for the test to pass.
wait_for() {
  for _ in $(seq 300); do
    if "$@"; then return; fi
    sleep 0.1
  done
  echo "still not true: $*"
  exit 1
}

# expect_exit CODE: waits for the worker to end with that code.
expect_exit() {
  code=0
  wait "$worker" || code=$?
  worker=
  test "$code" = "$1" || { echo "expected exit code $1, but got $code"; cat log; exit 1; }
}

start_worker() {
  : > printed
  "$PROGRAM" catalog inbox out "$@" > printed 2> log &
  worker=$!
}

trap 'test -z "$worker" || kill "$worker"' EXIT

mkdir inbox
cat > catalog <<'END'
PIPE1 pipe
PHYS1 physics
LINK1 link
ART1 art
MATH1 math
DIR1 folder
HUGE1 huge
GONE1 gone
END
printf 'unit ART1 Drawing\nend\n' > inbox/art.outline
printf 'unit PHYS1 Mechanics\n  requires MATH1\nend\n' > inbox/physics.outline
printf 'unit LINK1 Outside the inbox\nend\n' > outside
ln -s ../outside inbox/link.outline
mkfifo inbox/pipe.outline
mkdir inbox/folder.outline

# This file is sparse, and larger than the memory that the worker is given.
truncate -s 2G inbox/huge.outline
export STET_MEMORY=1G

# The first run is stopped while math is still writing its file.
printf 'unit MATH1 Calc' > inbox/math.outline
start_worker
wait_for grep -q 'accepted ART1' printed
wait_for grep -q 'math.outline is half written' log
kill -TERM "$worker"
expect_exit 143
grep -q 'stopped' log
test ! -e out/report.txt

# The second sees math finish, keeps another worker out, and is killed.
rm inbox/art.outline
start_worker
wait_for grep -q 'math.outline is half written' log
if "$PROGRAM" catalog inbox out 2> second; then exit 1; fi
grep -q 'another import is running' second
printf 'ulus\nend\n' >> inbox/math.outline
wait_for grep -q 'accepted PHYS1' printed
kill -KILL "$worker"
expect_exit 137

# The third gives up on the rest.
start_worker --deadline 300ms
expect_exit 1
diff - out/accepted.outline <<'END'
unit PHYS1 Mechanics
  requires MATH1
unit ART1 Drawing
unit MATH1 Calculus
end
END
diff - out/report.txt <<'END'
withdrawn PIPE1: pipe.outline is unreadable (it's a pipe, a socket or a device that can't be used here)
withdrawn LINK1: link.outline is unreadable (it's a symbolic link, which isn't followed)
withdrawn DIR1: folder.outline is unreadable (it's a folder)
withdrawn HUGE1: huge.outline is unreadable (it's too large)
withdrawn GONE1: gone.outline is missing
END

# A catalog can come through a pipe.
test "$(echo 'MATH1 math' | "$PROGRAM" /dev/stdin inbox piped)" = 'accepted MATH1'
