// When to try a file again, and when to give up on it.
import backoff

const first_pause = 100ms
const longest_pause = 5s

// The times of an attempt that failed.
pub data Attempt { began: MonotonicTime, ended: MonotonicTime }

// Returns how long to wait before the next attempt, or none to give up. `failures` counts this one.
pub fn pause_after(attempt: Attempt, failures: Int, deadline: MonotonicTime) -> Duration? {
  // Only an attempt that began once the deadline had come is the last. An earlier one may have
  // looked just before the file arrived, however late it ended.
  claim (result is none) == (attempt.began >= deadline)

  // A pause lasts at most 5 s, and doesn't go on past the deadline.
  claim if result is some(pause) {
    pause <= 5s and (pause == 0s or attempt.ended + pause <= deadline)
  }

  if attempt.began >= deadline { return none }
  if attempt.ended >= deadline { return 0s }
  min(backoff.delay_after(failures, first_pause, longest_pause), deadline - attempt.ended)
}

test "pauses double up to 5 s, and the last one ends at the deadline" {
  (failures, began, ended, pause) = each<(Int, Duration, Duration, Duration?)>(
    (1, 0s, 0s, 100ms),
    (3, 1s, 1s, 400ms),
    (1_000_000, 9s, 9s, 5s),
    (20, 57s, 58s, 2s),
    (20, 59s, 61s, 0s),
    (21, 60s, 60s, none),
  )
  start = Clock.monotonic()
  attempt = Attempt { began: start + began, ended: start + ended }
  expect pause_after(attempt, failures, start + 1m) == pause
}
