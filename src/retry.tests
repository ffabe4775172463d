// Returns the pauses after attempts that each take this long, up to the one that's the last.
fn pauses(deadline: Duration, each_takes: Duration, is_system_error: Bool) -> List<Duration> {
  var now = Clock.monotonic(), retries = Retries.new(now + deadline), all = List<Duration>()
  loop {
    attempt = Attempt { began: now, ended: now + each_takes, is_system_error }
    pause = retries.pause_after(attempt) else return all
    all.push(pause)
    now = attempt.ended + pause
  }
}

test "pauses double up to 5 s, and the last one ends at the deadline" {
  expect pauses(17s, 0s, false) == [100ms, 200ms, 400ms, 800ms, 1600ms, 3200ms, 5s, 5s, 700ms]
  expect pauses(24h, 0s, false).max() == 5s
}

test "an attempt that runs past the deadline is followed by one more" {
  expect pauses(10s, 30s, false) == [0s]
}

test "only a system error is tried again after the deadline, and only twice" {
  expect pauses(0s, 0s, false).is_empty()
  expect pauses(0s, 0s, true) == [100ms, 100ms]
}

test "a file that hung looks for room every 5 s, until the deadline" {
  start = Clock.monotonic()
  retries = Retries.new(start + 1m)
  expect retries.pause_for_room(start) == 5s
  expect retries.pause_for_room(start + 58s) == 2s
  expect retries.pause_for_room(start + each(1m, 2m)) is none
}
