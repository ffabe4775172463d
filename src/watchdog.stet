// Gives up on calls on files that get no answer, without blaming them for the worker's own delay.
import cores
import tasks

// Runs `f` while other threads make its calls on files, so a mount that has hung holds up only this
// task. It fails with `cores.Interrupted` once the worker has been running for `timeout`.
pub fn limit<R: Owned, E>(timeout: Duration, f: concurrent fn() -> R fails E) -> R {
  tasks.cancel_when(() => cores.without_blocking(f), () => wait_while_running(timeout))
}

// With this many, a hold-up of any length uses at most a fiftieth of the time.
const steps = 100

// The clock goes on while the worker is suspended, or blocked by a save, but it can't then take an
// answer or make its next call. So this waits in steps, and counts a late one as two at most.
fn wait_while_running(time: Duration) {
  step = time / steps + 1us
  var left = time, last_seen = Clock.monotonic()
  while left > 0s and tasks.sleep(min(step, left)) is :woke {
    now = Clock.monotonic()
    left -= min(now - last_seen, step * 2)
    last_seen = now
  }
}
