// The budget of open files. A read that's given up on keeps its file open, and a thread, until it's
// answered. So the system's limit is shared out like this:
//
//     a quarter   can fill up with hung reads, and then the worker is crowded
//     a quarter   is for the hung reads that come after that
//     a half      is for the attempts that are under way, and for the worker's own files
//
// While the worker is crowded, a file that hung isn't tried again before the deadline. Each can
// then add just two hung reads: one that was already due, and its last. So the second quarter is
// enough if no more files hang than an eighth of the limit.
import runtime

// That half has four files for each of this many attempts. One needs only a few, and the rest are
// the worker's own.
fn max_attempts(limit: Int) -> Int { max(limit / 8, 1) }

// However many files may be open, hung reads mustn't use up the worker's threads or memory.
const crowded_at_any_limit = 256

// How many open files make the worker crowded, which is the first quarter.
fn crowded_at(limit: Int) -> Int { min(limit / 4, crowded_at_any_limit) }

pub fn reads_at_once(wanted: Int) -> Int {
  limit = runtime.read(:handles) else return wanted
  min(wanted, max_attempts(limit))
}

pub fn is_crowded() -> Bool {
  limit = runtime.read(:handles) else return false
  runtime.read(:handles_open) is some(open) and open >= crowded_at(limit)
}

test max_attempts {
  7    => 1
  64   => 8
  1024 => 128
}

test crowded_at {
  64        => 16
  1024      => 256
  1_000_000 => 256
}
