// outline-import CATALOG INBOX
//
// Imports the outline files in INBOX that CATALOG calls for, and reports the units that it rejects.
import cli
import io
import system
import ./catalog { Catalog }
import ./inbox { Inbox, Stopped }
import ./report { Report }
import ./worker

// Imports the departments' course outlines.
data Options {
  catalog: cli.File,            // the term's units and their departments, in order
  inbox: cli.File,              // the folder that the departments drop their files in
  deadline: Patience = 10m,     // how long to wait for files that are missing or broken
  jobs: Jobs = 8,               // how many files to read at once
  read_timeout: Timeout = 30s,  // how long one attempt to read a file may take
}

Options is cli.Cli {
  catalog as "CATALOG"
  inbox as "INBOX"
  deadline as "--deadline DURATION"
  read_timeout as "--read-timeout DURATION"
}

type Patience = Duration where it >= 0s, "can't be negative"
type Jobs = Size where it >= 1, "has to be at least 1"
type Timeout = Duration where it > 0s, "has to be more than 0s"

// The import can't begin until the registrar changes something.
data Refusal { message: Text }

fn read_catalog(file: cli.File) -> Catalog {
  contents = io.read(file.path()) catch e { fail Refusal { message: e.unquoted() } }
  catalog.parse(contents) catch mistake {
    fail Refusal { message: "{file.text()}: {mistake.describe()}" }
  }
}

// A mistyped inbox would otherwise look like one that no department had delivered to.
fn open_inbox(options: Options) -> Inbox {
  _ = io.Folder.open_to_read(options.inbox.path()) catch e {
    fail Refusal { message: e.unquoted() }
  }

  Inbox.new(options.inbox.path(), options.read_timeout)
}

fn run(options: Options) -> u8 {
  job = worker.Job {
    catalog: read_catalog(options.catalog),
    inbox: open_inbox(options),
    max_reads: options.jobs,
    deadline: Clock.monotonic() + options.deadline,
  }

  rejections = Report.of(worker.run(job)).format()
  io.write_stdout(rejections)
  if rejections.is_empty() { 0 } else { 1 }
}

fn complain(exit_code: u8, message: Str) -> u8 {
  io.report(exit_code, "outline-import: {system.unquoted_line(message)}")
}

fn main() -> u8 {
  options = cli.read<Options>("outline-import") catch e { return cli.report(e) }
  run(options) catch e {
    match e {
      Refusal(refusal) => complain(2, refusal.message)
      io.Error(error) => complain(3, error.unquoted())
      Stopped(_) => complain(3, "stopped")
    }
  }
}
