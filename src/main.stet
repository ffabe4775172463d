// outline-import CATALOG INBOX OUT
//
// Imports the outline files in INBOX that CATALOG calls for, and writes the accepted units and the
// rejection report to OUT.
import cli
import cores
import io
import sockets
import system
import tasks
import ./catalog { Catalog }
import ./inbox { Inbox, Stopped }
import ./records { Displaced, Records, Refusal }
import ./report { Report }
import ./watchdog
import ./worker

// Only Records changes files, and the limits in package.stet keep it to OUT.
claim never uses files except [files.read, Records.open, Records.save_outline, Records.finish]

// Imports the departments' course outlines.
data Options {
  catalog: cli.File,            // the term's units and their departments, in order
  inbox: cli.File,              // the folder that the departments drop their files in
  out: cli.File,                // the folder for this import's progress and results
  deadline: Patience = 10m,     // how long to wait for files that are missing or broken
  jobs: Jobs = 8,               // how many files to read at once
  read_timeout: Timeout = 30s,  // how long one attempt to read a file may take
}

Options is cli.Cli {
  catalog as "CATALOG"
  inbox as "INBOX"
  out as "OUT"
  deadline as "--deadline DURATION"
  read_timeout as "--read-timeout DURATION"
}

type Patience = Duration where it >= 0s, "can't be negative"
type Jobs = Int where it >= 1
type Timeout = Duration where it > 0s, "has to be more than 0s"

fn read_catalog(options: Options) -> Catalog {
  contents = io.read(options.catalog.path()) catch e { fail Refusal { message: e.unquoted() } }
  catalog.parse(contents) catch mistake {
    fail Refusal { message: "{options.catalog.text()}: {mistake.describe()}" }
  }
}

// Runs a check of the paths that `what` names, and refuses to start if their mount has hung.
fn check_in_time<E>(what: Str, timeout: Duration, check: concurrent fn() fails E) {
  watchdog.limit(timeout, check) catch cores.Interrupted(_) {
    fail Refusal { message: "{what}: no answer in {timeout}" }
  }
}

// A mistyped inbox would otherwise look like one that no department had delivered to.
fn open_inbox(options: Options) -> Inbox {
  folder = options.inbox.path()
  check_in_time(options.inbox.text(), options.read_timeout, () => {
    _ = io.Folder.open_to_read(folder) catch e { fail Refusal { message: e.unquoted() } }
  })

  Inbox.new(folder, options.read_timeout)
}

// No result may overwrite an input, or be taken for one.
fn check_apart(options: Options) {
  catalog_path = options.catalog.path()
  (inbox_path, out_path) = (options.inbox.path(), options.out.path())
  check_in_time("CATALOG, INBOX or OUT", options.read_timeout, () => {
    if io.is_within(out_path, inbox_path) or io.is_within(inbox_path, out_path) {
      fail Refusal { message: "INBOX and OUT have to be separate folders" }
    }

    // The catalog may come through a pipe, which isn't in any folder.
    if io.stat(catalog_path)?.kind == :file and io.is_within(catalog_path, out_path) {
      fail Refusal { message: "CATALOG can't be in OUT" }
    }
  })
}

fn run(options: Options) -> u8 {
  // The results that are saved are those of the term that the worker returned.
  claim if succeeds { Records.finish returned _ }
  claim before Records.finish(_, accepted, text) {
    any worker.run(_) returned term {
      identical(accepted, term.accepted())
        and term.is_settled()
        and text == Report.of(term).format()
    }
  }

  units = read_catalog(options)
  source = open_inbox(options)
  check_apart(options)
  job = worker.Job {
    catalog: units,
    inbox: source,
    records: Records.open(options.out.path(), units),
    max_reads: options.jobs,
    deadline: Clock.monotonic() + options.deadline,
  }

  settled = worker.run(job)
  rejections = Report.of(settled).format()
  job.records.finish(settled.accepted(), rejections)
  io.write_stdout(rejections)
  if rejections.is_empty() { 0 } else { 1 }
}

fn complain(exit_code: u8, message: Str) -> u8 {
  io.report(exit_code, "outline-import: {system.unquoted_line(message)}")
}

fn run_to_exit_code(options: Options) -> u8 {
  run(options) catch e {
    match e {
      Refusal(refusal) if not tasks.is_canceled() => complain(2, refusal.message)
      io.Error(error) if not tasks.is_canceled() => complain(3, error.unquoted())
      Displaced(out) => complain(3, "this import can't go on: {out.path} is no longer its folder")
      // A stop also makes the calls on files fail, which isn't worth reporting.
      Refusal(_) | io.Error(_) | Stopped(_) =>
        complain(3, "stopped: run the same command to pick up again")
    }
  }
}

// How long a save or a print that's under way may take, after a signal.
const grace = 10s

fn main() -> u8 {
  options = cli.read<Options>("outline-import") catch e { return cli.report(e) }
  (exit_code, received) =
    sockets.until_signal([:int, :term, :hup], grace, () => run_to_exit_code(options))

  // Shells expect a program to end by the signal that it received.
  if received is some(signal) { Signals.exit_with_signal(signal) }
  exit_code
}
