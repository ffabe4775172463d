// Runs an import. Each department has a task that fetches its file, and one more task owns the Term
// and takes the deliveries in the order that they finish.
import io
import queue
import semaphore
import system
import tasks
import ./catalog { Catalog }
import ./inbox { Inbox, Stopped }
import ./open_files
import ./records { Records }
import ./retry
import ./term { Delivery, Problem, Term }

pub data Job {
  catalog: Catalog,
  inbox: Inbox,
  records: Records,
  max_reads: Int,
  deadline: MonotonicTime,
}

shared port ReadSlots = semaphore.Semaphore

// Returns the term once every file has been received or given up on.
pub fn run(job: Job) -> Term {
  var state = Term.new(job.catalog)
  resume(edit state, job.records)
  departments = job.catalog.departments().filter(department => not state.deliveries.has(department))
  slots = min(open_files.reads_at_once(job.max_reads), departments.size)
  with ReadSlots = semaphore.Semaphore.new(slots) {
    queue.Queue<(Text, Delivery)>.new(departments.size).with_handle(finished => {
      _ = tasks.all(
        () => for _ in departments {
          :ok((department, delivery)) = queue.pop(finished) else fail Stopped {}
          announce(state.record(department, delivery))
        },
        () => tasks.each_index(departments.size, i => {
          delivery = fetch(job, departments[i])
          if not queue.put(finished, (departments[i], delivery)) { fail Stopped {} }
        }),
      )
    })
  }

  state
}

// Takes in the outlines that earlier runs received. Their files in the inbox aren't read again, so
// no change to one can take back a unit that was accepted.
fn resume(edit state: Term, saved: Records) {
  for department in state.catalog.departments() {
    if saved.load_outline(department) is some(described) {
      announce(state.record(department, :received(described)))
    }
  }
}

// Tries a department's file until it's whole, or until the deadline has passed. Even an invalid
// file is tried again, since its department may mend it.
fn fetch(job: Job, department: Str) -> Delivery {
  // An outline is saved before it's used, so that a crash can't take back an announced unit.
  claim if succeeds and result is :received(described) {
    any Records.save_outline(_, name, saved) returned _ {
      name == department and identical(saved, described)
    }
  }

  // The outline or the problem is the one that the last read of this department's file found.
  claim if succeeds {
    last Inbox.read(_, name) returned found and name == department and identical(found, result)
  }

  // A file is only given up on if that last read began once the deadline had come.
  claim if succeeds and result is :failed(_) { not every_read_began_before(job.deadline) }

  var retries = retry.Retries.new(job.deadline), last_problem: Problem? = none
  loop {
    began = time_before_attempt()
    delivery = attempt(job, department)
    :failed(problem) = delivery else return delivery
    is_system_error = problem is :unreadable(_)
    failure = retry.Attempt { began, ended: Clock.monotonic(), is_system_error }
    pause = retries.pause_after(failure) else return delivery
    if last_problem != problem {
      Log.line("waiting: {system.unquoted_line(problem.describe(department))}")
      last_problem = problem
    }

    sleep(pause)
    if problem is :hung(_) { wait_for_room(retries) }
  }
}

// Holds back a file that hung, since another attempt may leave one more file open.
fn wait_for_room(retries: retry.Retries) {
  while open_files.is_crowded() {
    pause = retries.pause_for_room(Clock.monotonic()) else return
    sleep(pause)
  }
}

fn sleep(pause: Duration) {
  if tasks.sleep(pause) is not :woke { fail Stopped {} }
}

// This has a name so that a claim can tell it from the watchdog's looks at the clock during a read.
fn time_before_attempt() -> MonotonicTime {
  claim last Clock.monotonic() returned now and now == result

  Clock.monotonic()
}

// Whether no read has begun since the clock was seen to have reached this time.
spec fn every_read_began_before(time: MonotonicTime) -> Bool {
  after time_before_attempt() returned now { now < time or Inbox.read never called }
}

// The save is made under the read's permit too, which limits how many files are open.
fn attempt(job: Job, department: Str) -> Delivery {
  semaphore.with_permit(ReadSlots, () => {
    delivery = job.inbox.read(department)
    if delivery is :received(described) { job.records.save_outline(department, described) }
    delivery
  }) catch tasks.CancelReason(_) {
    fail Stopped {}
  }
}

fn announce(accepted: [Text]) {
  if not accepted.is_empty() {
    io.write_stdout(accepted.map(code => "accepted {code}\n").join(""))
  }
}
