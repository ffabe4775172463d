// Reads the folder that the departments drop their files in.
import cores
import file_details
import io
import runtime
import system
import tasks
import ./catalog
import ./outline
import ./term { Delivery, Problem }
import ./watchdog

// The worker was asked to stop. That says nothing about any department's file.
pub data Stopped {}

pub type Inbox { folder: Path, read_timeout: Duration }

pub fn Inbox.new(folder: Path, read_timeout: Duration) -> Inbox { Inbox { folder, read_timeout } }

// An error from the system, and what the worker was doing when it came.
data ReadError { step: Step, error: io.Error }
type Step = opening_inbox | reading_file

// What an error says of a department's file, or none if it's the worker's own. Running out of open
// files would happen to a whole file too, so that ends the run, which can be picked up, and costs
// no department its units.
table department_problem(step: Step, reason: system.FsError) -> Problem? {
  _              | :too_many => none
  :opening_inbox | _         => :unreadable("the inbox can't be opened: {reason}")
  :reading_file  | :missing  => :missing
  :reading_file  | _         => :unreadable("{reason}")
}

// Whether the worker would have met this error whatever the departments had done.
spec fn is_own_trouble(error: io.Error) -> Bool { error.reason is :too_many }

// Makes one attempt to read a department's file. It fails if an error is the worker's own.
pub fn Inbox.read(self, department: Str) -> Delivery {
  // An outline only comes from parsing all that was read from the department's own file.
  claim before io.Folder.open(_, name) { name == catalog.file_name(department) }
  claim if succeeds and result is :received(described) {
    any read_one_version(_, _) returned bytes {
      outline.parse(bytes) returns whole and identical(whole, described)
    }
  }

  claim before io.File.read_exact(file, _, _) {
    any io.Folder.open(_, _) returned opened { opened.name == file.name }
  }

  // A file is only called missing if the system said so, and flawed if it didn't parse.
  claim if succeeds and result is :failed(:missing) {
    (any io.Folder.open(_, _) failed error { error.reason is :missing })
      or (any file_details.metadata_of(_) failed error { error.reason is :missing })
      or any io.File.read_exact(_, _, _) failed error { error.reason is :missing }
  }

  claim if succeeds and result is :failed(:flawed(flaw)) {
    any read_one_version(_, _) returned bytes { outline.parse(bytes) fails found and found == flaw }
  }

  // It's only called unreadable for an error that says something about it, or about the inbox.
  claim if succeeds and result is :failed(:unreadable(_)) {
    (any io.Folder.open_to_read(_) failed error { not is_own_trouble(error) })
      or (any io.Folder.open(_, _) failed error { not is_own_trouble(error) })
      or any read_one_version(_, _) failed error { not is_own_trouble(error) }
  }

  // An earlier error doesn't excuse blaming the file for a later one that was the worker's own.
  claim if succeeds and result is :failed(:unreadable(_)) {
    (every io.Folder.open(_, _) failed error { not is_own_trouble(error) })
      and every read_one_version(_, _) failed error { not is_own_trouble(error) }
  }

  claim before io.Folder.open_to_read(path) { path == @folder }

  contents = @read_with_timeout(department) catch e {
    if tasks.is_canceled() { fail Stopped {} }
    return :failed(match e {
      cores.Interrupted(_) => :hung(@read_timeout)
      ReadError(met) => department_problem(met.step, met.error.reason) else fail met.error
    })
  }

  parsed = cores.compute(() => outline.parse(contents)) catch flaw { return :failed(:flawed(flaw)) }
  prove if parsed is some(described) {
    outline.parse(contents) returns whole and identical(whole, described)
  }

  :received(parsed else fail Stopped {})
}

fn Inbox.read_with_timeout(self, department: Str) -> List<u8> {
  max_bytes = largest_file()
  watchdog.limit(@read_timeout, () => @read_when_not_busy(catalog.file_name(department), max_bytes))
}

const pause_when_busy = 100ms

// A file that's busy hasn't answered yet. That's a hang and not a system error, so this asks again
// until the attempt's time is up.
fn Inbox.read_when_not_busy(self, name: Str, max_bytes: Int) -> List<u8> {
  loop {
    return read_one_version(@open(name), max_bytes) catch io.Error(error) {
      if error.reason is :busy and tasks.sleep(pause_when_busy) is :woke { continue }
      fail ReadError { step: :reading_file, error }
    }
  }
}

// A Folder follows no links, so a department can't have the worker read a file outside the inbox.
// It's closed before the read, since one that hangs keeps all of its files open.
fn Inbox.open(self, name: Str) -> io.File {
  folder = io.Folder.open_to_read(@folder) catch error {
    fail ReadError { step: :opening_inbox, error }
  }

  folder.open(name)
}

// How many times an attempt starts again because the file changed under it.
const max_restarts = 4

// How many more reads have to agree with the last, if the file's change time never held still.
const rereads_in_doubt = 7

// A rewrite can keep a file's size and put its date back, as `cp -p` does, but no program can put
// back its change time. That can miss a rewrite within a tick of the disk's clock, so a second read
// has to agree too. It also moves for a `touch` or an added comment, which may never let up, so in
// the end many reads that agree will do instead.
fn read_one_version(file: io.File, max_bytes: Int) -> List<u8> {
  // The result is as long as the file was, and was read from its start, more than once.
  claim if succeeds {
    (any file_details.metadata_of<io.File>(of) returned seen {
      identical(of, file) and seen.size == result.size
    })
      and io.File.read_exact.calls.size >= 2
      and last io.File.read_exact(_, at, _) returned bytes
      and at == 0
      and bytes == result
  }

  // No error is passed over, or turned into another.
  claim every file_details.metadata_of(_) failed error { fails passed and passed == error }
  claim every io.File.read_exact(_, _, _) failed error { fails passed and passed == error }

  for restarts in 0..=max_restarts {
    before = file_details.metadata_of(file)
    if before.size > max_bytes { fail file.error(:too_large) }
    contents = file.read_exact(0, before.size) else continue
    is_in_doubt = file_details.metadata_of(file).changed != before.changed
    if is_in_doubt and restarts < max_restarts { continue }
    rereads = if is_in_doubt { rereads_in_doubt } else { 1 }
    if reads_again(file, contents, rereads) { return contents }
  }

  fail file.error(:changed)
}

// Whether the file begins with these bytes each time.
fn reads_again(file: io.File, contents: [u8], times: Int) -> Bool {
  for _ in 0..times {
    if file.read_exact(0, contents.size) != contents { return false }
  }

  true
}

// A file can take some 70 times its size in memory, and 8 are read at once by default.
const memory_per_file_byte = 512

// A file that might not fit is left unread, since it would end the whole import and not just its
// own part.
fn largest_file() -> Int {
  memory = runtime.read(:memory_limit) else return system.no_limit
  memory / memory_per_file_byte
}
