// The tests in scenes/ run the real main on a simulated machine, and play the departments. Each
// subject has a file there, which begins with its own helpers. The shared ones are here.
import io
import sim
import server/scenarios {
  CommandResult, HostProcess, main_host, read_file, run_command, start_command, wait, write_file,
}

// --- The college ---

// Physics depends on math, and chemistry on physics. Art depends on nobody.
pub const listing = "CHEM1 chemistry\nART1 art\nPHYS1 physics\nMATH2 math\nMATH1 math\n"

pub table Department | contents: Str {
  art                | "unit ART1 Drawing\nend\n"
  chemistry          | "unit CHEM1 Bonds\n  requires PHYS1\nend\n"
  math               | "unit MATH1 Calculus\nunit MATH2 Algebra\n  requires MATH1\nend\n"
  physics            | "unit PHYS1 Mechanics\n  requires MATH2\nend\n"
}

pub fn Department.path(self) -> Text { "inbox/{@name}.outline" }

pub fn deliver(departments: [Department]) {
  for department in departments { write_file(department.path(), department.contents) }
}

pub fn with_college(scene: fn()) {
  files: [(Str, [u8])] = [("catalog", listing), ("inbox/notes.txt", "This isn't an outline.")]
  scenarios.run(main, autostart: false, files: files, scene)
}

// How a department behaves. The deadline is at 60 s.
pub type Habit =
  | punctual
  | late(Seconds)
  | writes_slowly(Seconds)
  | gives_up_halfway
  | absent
  | too_late

pub type Seconds = Int where 0 <= it <= 59

pub fn Habit.is_in_time(self) -> Bool { self is :punctual | :late(_) | :writes_slowly(_) }

pub fn play(department: Department, habit: Habit) {
  if habit is :writes_slowly(_) | :gives_up_halfway {
    write_file(department.path(), department.contents.trim_suffix("end\n"))
  }

  match habit {
    :punctual => {}
    :late(seconds) | :writes_slowly(seconds) => wait(1s * seconds)
    :too_late => wait(61s)
    :gives_up_halfway | :absent => return
  }

  deliver([department])
}

// --- Running the worker ---

fn command(deadline: Str, options: Str = "", out: Str = "out") -> Text {
  "catalog inbox {out} --deadline {deadline} {options}"
}

// These wait a minute for files that are missing or broken.
pub fn run_import(options: Str = "") -> CommandResult { run_command(command("1m", options)) }
pub fn start_import(options: Str = "") -> HostProcess { start_command(command("1m", options)) }

// These wait for no file.
pub fn run_at_once(out: Str = "out") -> CommandResult { run_command(command("0s", out: out)) }
pub fn start_at_once(options: Str = "") -> HostProcess { start_command(command("0s", options)) }

// Imports another college, from its catalog and each department's file, and waits for nothing.
pub fn import_at_once(units: Str, outlines: [(Str, [u8])]) -> CommandResult {
  write_file("catalog", units)
  for (department, contents) in outlines { write_file("inbox/{department}.outline", contents) }
  run_at_once()
}

// Finishes the import, unless an earlier run did.
pub fn finish_import() {
  if read_file("out/report.txt") is none { expect run_import().exit_code <= 1 }
}

// --- Pausing the worker ---

// More file operations than a run of these tests makes, unless it's waiting for a file. If the
// worker comes to make more, `at_each_operation` fails, and this has to be raised.
pub const max_operations = 160

// Pauses the worker just before that file operation, to run `act`. Returns the exit code, if the
// worker ends within the time limit, and what `act` returned, if the operation came.
pub fn at_operation<R>(
  process: HostProcess,
  operation: Int,
  time_limit: Duration,
  act: concurrent fn() -> R,
) -> (Int?, R?) {
  sim.pause_at_file_operation(
    operation,
    time_limit,
    () => process.wait_for_exit(time_limit),
    _ => act(),
  )
}

// Has the test run once for each file operation from `first` on, and also with no pause.
pub fn at_each_operation<R>(
  process: HostProcess,
  first: Int = 1,
  time_limit: Duration = 1m,
  act: concurrent fn() -> R,
) -> (Int?, R?) {
  operation = each(first..=max_operations)
  (exit_code, acted) = at_operation(process, operation, time_limit, act)

  // So no operation was left out.
  if operation == first { expect acted is not none }
  if operation == max_operations { expect acted is none }
  (exit_code, acted)
}

// --- Other programs on its machine ---

// Changes files as another program on the worker's machine would.
pub fn as_another_program(work: fn() fails io.Error) {
  main_host().run_function(() => work() catch e { panic("{e}") })
}

// Each name below the folder, with the identity, the size and the date of what has it.
pub fn entries_below(folder: Path) -> List<(Text, io.Stat)> {
  main_host().run_function(() => {
    entries = io.walk(folder, _ => true) catch e { panic("{e}") }
    entries.map(entry => (entry.name, entry.stat))
  })
}

// --- What it prints and saves ---

// The units that a run has said are accepted, in the order that it said so.
pub fn announced(stdout: Str) -> List<Text> {
  stdout.lines().filter_map(line => line.strip_prefix("accepted ").map(code => copy code))
}

pub fn printed_report(stdout: Str) -> Text {
  stdout.lines().filter(line => not line.starts_with("accepted ")).map(line => "{line}\n").join("")
}

// The report when math's file fails for this reason, and the others arrive.
pub fn report_without_math(problem: Str) -> Text {
  """
    withdrawn CHEM1: requires PHYS1, which is withdrawn because math.outline failed
    withdrawn PHYS1: requires MATH2, which is withdrawn because math.outline failed
    withdrawn MATH2: math.outline {problem}
    withdrawn MATH1: math.outline {problem}

    """
}

pub const accepted_without_physics = """
  unit ART1 Drawing
  unit MATH2 Algebra
    requires MATH1
  unit MATH1 Calculus
  end

  """

pub const report_without_physics = """
  withdrawn CHEM1: requires PHYS1, which is withdrawn because physics.outline failed
  withdrawn PHYS1: physics.outline is missing

  """

pub fn refusal(message: Str) -> CommandResult {
  CommandResult { exit_code: 2, stderr: "outline-import: {message}\n" }
}

pub const stopped = "outline-import: stopped: run the same command to pick up again\n"
