// Reads the folder that the departments drop their files in.
import cores
import io
import runtime
import system
import tasks
import ./catalog
import ./outline
import ./term { Delivery, Problem }

// The worker was asked to stop. That says nothing about any department's file.
pub data Stopped {}

pub type Inbox { folder: Path, read_timeout: Duration }

pub fn Inbox.new(folder: Path, read_timeout: Duration) -> Inbox { Inbox { folder, read_timeout } }

// Whether the worker would have met this error whatever the departments had done.
spec fn is_own_trouble(error: io.Error) -> Bool { error.reason is :too_many }

// Makes one attempt to read a department's file. It fails if the worker is out of open files.
pub fn Inbox.read(self, department: Str) -> Delivery {
  // An outline only comes from parsing all that was read from the department's own file.
  claim before io.Folder.open(_, name) { name == catalog.file_name(department) }
  claim if succeeds and result is :received(described) {
    any io.File.read_all(_, _) returned bytes {
      outline.parse(bytes) returns whole and identical(whole, described)
    }
  }

  claim before io.File.read_all(file, _) {
    any io.Folder.open(_, _) returned opened { opened.name == file.name }
  }

  // A file is only called missing if the system said so, and flawed if it didn't parse.
  claim if succeeds and result is :failed(:missing) {
    (any io.Folder.open(_, _) failed error { error.reason is :missing })
      or any io.File.read_all(_, _) failed error { error.reason is :missing }
  }

  claim if succeeds and result is :failed(:flawed(flaw)) {
    any io.File.read_all(_, _) returned bytes { outline.parse(bytes) fails found and found == flaw }
  }

  // It's only called unreadable for an error that says something about it, or about the inbox.
  claim if succeeds and result is :failed(:unreadable(_)) {
    (any io.Folder.open_to_read(_) failed error { not is_own_trouble(error) })
      or (any io.Folder.open(_, _) failed error { not is_own_trouble(error) })
      or any io.File.read_all(_, _) failed error { not is_own_trouble(error) }
  }

  // An earlier error doesn't excuse blaming the file for a later one that was the worker's own.
  claim if succeeds and result is :failed(:unreadable(_)) {
    (every io.Folder.open(_, _) failed error { not is_own_trouble(error) })
      and every io.File.read_all(_, _) failed error { not is_own_trouble(error) }
  }

  claim before io.Folder.open_to_read(path) { path == @folder }

  contents = tasks.limit_waits(@read_timeout, () => @read_file(department)) catch e {
    if tasks.is_canceled() { fail Stopped {} }
    return :failed(match e {
      Problem(problem) => problem
      cores.Interrupted(_) => :hung(@read_timeout)
      io.Error(error) => fail error
    })
  }

  parsed = cores.compute(() => outline.parse(contents)) catch flaw { return :failed(:flawed(flaw)) }
  prove if parsed is some(described) {
    outline.parse(contents) returns whole and identical(whole, described)
  }

  :received(parsed else fail Stopped {})
}

// Another thread does the reading, so a file on a mount that has hung holds up only this task. A
// Folder follows no links, so a department can't have the worker read a file outside the inbox.
fn Inbox.read_file(self, department: Str) -> List<u8> {
  max_bytes = largest_file()
  cores.without_blocking(() => {
    folder = io.Folder.open_to_read(@folder) catch e {
      if e.reason is :too_many { fail e }
      fail Problem.unreadable("the inbox can't be opened: {e.reason}")
    }

    read_patiently(folder, catalog.file_name(department), max_bytes) catch e {
      if e.reason is :too_many { fail e }
      fail if e.reason is :missing { Problem.missing } else { Problem.unreadable("{e.reason}") }
    }
  })
}

const pause_when_busy = 100ms

// A read that gets no answer for 30 s fails as busy, even if its task's time limit is longer. It's
// still a hang and not a system error, so this asks again until the task's own limit.
fn read_patiently(folder: io.Folder, name: Str, max_bytes: Int) -> List<u8> {
  loop {
    // `Folder.read` would take a file that was rewritten and grew for one that was appended to.
    return folder.open(name).read_all(max_bytes) catch e {
      if e.reason is :busy and tasks.sleep(pause_when_busy) is :woke { continue }
      fail e
    }
  }
}

// A file can take some 70 times its size in memory, and 8 are read at once by default.
const memory_per_file_byte = 512

// A file that might not fit is left unread, since it would end the whole import and not just its
// own part.
fn largest_file() -> Int {
  memory = runtime.read(:memory_limit) else return system.no_limit
  memory / memory_per_file_byte
}
