// When to try a file again, and when to give up on it.
import backoff

const first_pause = 100ms
const longest_pause = 5s

// A system error may say nothing about the file, so one at the deadline isn't the last word.
const max_late_errors = 3

// An attempt that failed.
pub data Attempt { began: MonotonicTime, ended: MonotonicTime, is_system_error: Bool }

// The attempts at one file.
pub type Retries {
  pub readonly deadline: MonotonicTime,
  failures: Int = 0,
  // How many of the failed attempts began once the deadline had come.
  pub readonly late_failures: Int = 0,
}

pub fn Retries.new(deadline: MonotonicTime) -> Retries { Retries { deadline } }

// Counts a failure. Returns how long to wait before the next attempt, or none to give up.
pub fn Retries.pause_after(edit self, attempt: Attempt) -> Duration? {
  // An attempt that began before the deadline is never the last, however late it ended, since it
  // may have looked just before the file arrived.
  claim if attempt.began < @deadline { result is not none }

  // At most three attempts begin after that.
  claim @late_failures == old @late_failures + if attempt.began >= @deadline { 1 } else { 0 }
  claim if attempt.began >= @deadline and @late_failures >= 3 { result is none }

  // Only a system error earns more than one of those.
  claim if attempt.began >= @deadline and not attempt.is_system_error { result is none }

  claim if result is some(pause) { pause <= 5s }
  claim @deadline == old @deadline

  @failures += 1
  if attempt.began >= @deadline {
    @late_failures += 1
    may_retry = attempt.is_system_error and @late_failures < max_late_errors
    return if may_retry { first_pause } else { none }
  }

  if attempt.ended >= @deadline { return 0s }
  min(backoff.delay_after(@failures, first_pause, longest_pause), @deadline - attempt.ended)
}

// Returns how long a file that hung waits before it looks for room again. It's none once the
// deadline has come, when the file is tried whether there's room or not.
pub fn Retries.pause_for_room(self, now: MonotonicTime) -> Duration? {
  if now >= @deadline { none } else { min(longest_pause, @deadline - now) }
}
