// Runs an import. Each department has a task that fetches its file, and one more task owns the Term
// and takes the deliveries in the order that they finish.
import io
import queue
import semaphore
import tasks
import ./catalog { Catalog }
import ./inbox { Inbox, Stopped }
import ./term { Delivery, Term }

pub data Job { catalog: Catalog, inbox: Inbox, max_reads: Size }

shared port ReadSlots = semaphore.Semaphore

// Returns the term once every file has been received or given up on.
pub fn run(job: Job) -> Term {
  departments = job.catalog.departments()
  var state = Term.new(job.catalog)
  with ReadSlots = semaphore.Semaphore.new(job.max_reads) {
    queue.Queue<(Text, Delivery)>.new(departments.size).with_handle(finished => {
      _ = tasks.all(
        () => for _ in departments {
          :ok((department, delivery)) = queue.pop(finished) else fail Stopped {}
          announce(state.record(department, delivery))
        },
        () => tasks.each_index(departments.size, i => {
          delivery = attempt(job, departments[i])
          if not queue.put(finished, (departments[i], delivery)) { fail Stopped {} }
        }),
      )
    })
  }

  state
}

fn attempt(job: Job, department: Str) -> Delivery {
  semaphore.with_permit(ReadSlots, () => job.inbox.read(department)) catch tasks.CancelReason(_) {
    fail Stopped {}
  }
}

fn announce(accepted: [Text]) {
  if not accepted.is_empty() {
    io.write_stdout(accepted.map(code => "accepted {code}\n").join(""))
  }
}
