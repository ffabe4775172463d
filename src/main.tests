// The tests in scenes/ run the real main on a simulated machine, and play the departments. Each
// subject has a file there, which begins with its own helpers. The shared ones are here.
import file_details
import io
import sim
import unix
import server/scenarios {
  CommandResult, HostProcess, main_host, power_loss, read_file, remove_file, run_command,
  set_disk_fault, start_command, wait, write_file,
}

with scenarios

// --- The college ---

// Physics depends on math, and chemistry on physics. Art depends on nobody.
pub const listing = "CHEM1 chemistry\nART1 art\nPHYS1 physics\nMATH2 math\nMATH1 math\n"

pub table Department | contents: Str {
  art                | "unit ART1 Drawing\nend\n"
  chemistry          | "unit CHEM1 Bonds\n  requires PHYS1\nend\n"
  math               | "unit MATH1 Calculus\nunit MATH2 Algebra\n  requires MATH1\nend\n"
  physics            | "unit PHYS1 Mechanics\n  requires MATH2\nend\n"
}

pub fn Department.path(self) -> Text { "inbox/{@name}.outline" }

pub fn deliver(departments: [Department]) {
  for department in departments { write_file(department.path(), department.contents) }
}

pub fn with_college(scene: fn()) {
  files: [(Str, [u8])] = [("catalog", listing), ("inbox/notes.txt", "This isn't an outline.")]
  scenarios.run(main, autostart: false, files: files, scene)
}

// How a department behaves. The deadline is at 60 s.
pub type Habit =
  | punctual
  | late(Seconds)
  | writes_slowly(Seconds)
  | gives_up_halfway
  | absent
  | too_late

pub type Seconds = Int where 0 <= it <= 59

pub fn Habit.is_in_time(self) -> Bool { self is :punctual | :late(_) | :writes_slowly(_) }

pub fn play(department: Department, habit: Habit) {
  if habit is :writes_slowly(_) | :gives_up_halfway {
    write_file(department.path(), department.contents.trim_suffix("end\n"))
  }

  match habit {
    :punctual => {}
    :late(seconds) | :writes_slowly(seconds) => wait(1s * seconds)
    :too_late => wait(61s)
    :gives_up_halfway | :absent => return
  }

  deliver([department])
}

// --- Running the worker ---

fn command(deadline: Str, options: Str = "", out: Str = "out") -> Text {
  "catalog inbox {out} --deadline {deadline} {options}"
}

// These wait a minute for files that are missing or broken.
pub fn run_import(options: Str = "") -> CommandResult { run_command(command("1m", options)) }
pub fn start_import(options: Str = "") -> HostProcess { start_command(command("1m", options)) }

// These wait for no file.
pub fn run_at_once(out: Str = "out") -> CommandResult { run_command(command("0s", out: out)) }
pub fn start_at_once(options: Str = "") -> HostProcess { start_command(command("0s", options)) }

// Imports another college, from its catalog and each department's file, and waits for nothing.
pub fn import_at_once(units: Str, outlines: [(Str, [u8])]) -> CommandResult {
  write_file("catalog", units)
  for (department, contents) in outlines { write_file("inbox/{department}.outline", contents) }
  run_at_once()
}

// Finishes the import, unless an earlier run did.
pub fn finish_import() {
  if read_file("out/report.txt") is none { expect run_import().exit_code <= 1 }
}

// --- Pausing the worker ---

// More file operations than a run of these tests makes, unless it's waiting for a file. If the
// worker comes to make more, `at_each_operation` fails, and this has to be raised.
pub const max_operations = 160

// Pauses the worker just before that file operation, to run `act`. Returns the exit code, if the
// worker ends within the time limit, and what `act` returned, if the operation came.
pub fn at_operation<R>(
  process: HostProcess,
  operation: Int,
  time_limit: Duration,
  act: concurrent fn() -> R,
) -> (Int?, R?) {
  sim.pause_at_file_operation(
    operation,
    time_limit,
    () => process.wait_for_exit(time_limit),
    _ => act(),
  )
}

// Has the test run once for each file operation from `first` on, and also with no pause.
pub fn at_each_operation<R>(
  process: HostProcess,
  first: Int = 1,
  time_limit: Duration = 1m,
  act: concurrent fn() -> R,
) -> (Int?, R?) {
  operation = each(first..=max_operations)
  (exit_code, acted) = at_operation(process, operation, time_limit, act)

  // So no operation was left out.
  if operation == first { expect acted is not none }
  if operation == max_operations { expect acted is none }
  (exit_code, acted)
}

// --- Other programs on its machine ---

// Changes files as another program on the worker's machine would.
pub fn as_another_program(work: fn() fails io.Error) {
  main_host().run_function(() => work() catch e { panic("{e}") })
}

// Each name below the folder, with the identity, the size and the date of what has it.
pub fn entries_below(folder: Path) -> List<(Text, io.Stat)> {
  main_host().run_function(() => {
    entries = io.walk(folder, _ => true) catch e { panic("{e}") }
    entries.map(entry => (entry.name, entry.stat))
  })
}

// --- What it prints and saves ---

// The units that a run has said are accepted, in the order that it said so.
pub fn announced(stdout: Str) -> List<Text> {
  stdout.lines().filter_map(line => line.strip_prefix("accepted ").map(code => copy code))
}

pub fn printed_report(stdout: Str) -> Text {
  stdout.lines().filter(line => not line.starts_with("accepted ")).map(line => "{line}\n").join("")
}

// The report when math's file fails for this reason, and the others arrive.
pub fn report_without_math(problem: Str) -> Text {
  """
    withdrawn CHEM1: requires PHYS1, which is withdrawn because math.outline failed
    withdrawn PHYS1: requires MATH2, which is withdrawn because math.outline failed
    withdrawn MATH2: math.outline {problem}
    withdrawn MATH1: math.outline {problem}

    """
}

pub const accepted_without_physics = """
  unit ART1 Drawing
  unit MATH2 Algebra
    requires MATH1
  unit MATH1 Calculus
  end

  """

pub const report_without_physics = """
  withdrawn CHEM1: requires PHYS1, which is withdrawn because physics.outline failed
  withdrawn PHYS1: physics.outline is missing

  """

pub fn refusal(message: Str) -> CommandResult {
  CommandResult { exit_code: 2, stderr: "outline-import: {message}\n" }
}

pub const stopped = "outline-import: stopped: run the same command to pick up again\n"

// --- Tests that haven't moved to scenes/ yet ---

test "a wrong catalog, inbox or option is refused" {
  with_college(() => {
    expect run_command("nothing inbox out") == refusal("nothing: no such file or folder")
    expect run_command("catalog nothing out") == refusal("nothing: no such file or folder")
    expect run_import("--jobs 0").exit_code == 2 and run_import("--read-timeout 0s").exit_code == 2
    write_file("catalog", "A a\nA b\n")
    expect run_import() == refusal("catalog: line 2: A is listed twice")
  })
}

test "a finished import is final, and a new folder starts another" {
  with_college(() => {
    deliver([:art, :chemistry, :physics])
    expect run_import().exit_code == 1
    deliver([:math])
    expect run_import()
      == refusal("this import has finished: see out/report.txt, or name a new folder")
    expect read_file("out/report.txt") == report_without_math("is missing")
    expect run_command("catalog inbox again").exit_code == 0
  })
}

const stray_report = "out/report.txt isn't from this import: move it, or name a new folder"

test "an import that never began isn't called finished because its output goes to report.txt" {
  with_college(() => {
    deliver(Department.all)
    write_file("out/report.txt", "")
    expect run_import() == refusal(stray_report)
    expect run_import() == refusal(stray_report)
  })
}

// What the worker says of an OUT that has these, or none if it goes ahead.
table verdict(catalog: Bool, copy_of_a: Bool, accepted: Bool, report: Bool) -> Str? {
  true  | _     | true  | true  => "this import has finished"
  true  | _     | false | true  => "out/report.txt has no accepted.outline beside it"
  true  | _     | _     | false => none
  false | false | false | false => none
  false | _     | _     | _     => "isn't from this import"
}

test "an import is only called finished if OUT has its catalog, its result and its report" {
  files: [(Str, Str, Bool)] = [
    ("catalog.txt", "A a\nB b\n", each(true, false)),
    ("received/a.outline", "unit A Art\nend\n", each(true, false)),
    ("accepted.outline", "end\n", each(true, false)),
    ("report.txt", each("", "withdrawn Z: z.outline is missing\n"), each(true, false)),
  ]
  outlines: [(Str, [u8])] = [
    ("a", "unit A Art\nend\n"),
    ("b", "unit B Biology\n  requires A\nend\n"),
  ]
  with_college(() => {
    write_file("out/notes.txt", "Spring\n")
    for (name, contents, is_there) in files {
      if is_there { write_file("out/{name}", contents) }
    }

    found = entries_below("out")
    result = import_at_once("A a\nB b\n", outlines)
    if verdict(files[0].2, files[1].2, files[2].2, files[3].2) is some(words) {
      expect result.exit_code == 2 and result.stdout == "" and result.stderr.contains(words)
      expect entries_below("out") == found
    } else {
      expect result == CommandResult { stdout: "accepted A\naccepted B\n" }
    }
  })
}

test "an import that an earlier release left unfinished is picked up, and is then final" {
  with_college(() => {
    units = "A a\nB b\nC c\n"
    write_file("out/catalog.txt", units)
    write_file("out/received/a.outline", "unit A Art\nend\n")
    expect import_at_once(units, [("a", "unit A Ar"), ("b", "unit B Biology\n  requires A\nend\n")])
      == CommandResult {
        exit_code: 1,
        stdout: "accepted A\naccepted B\nwithdrawn C: c.outline is missing\n",
      }

    expect import_at_once(units, [("c", "unit C Civics\nend\n")])
      == refusal("this import has finished: see out/report.txt, or name a new folder")
  })
}

test "two workers can't share an import" {
  with_college(() => {
    first = start_import()
    wait(1s)
    expect run_import() == refusal("another import is running in out")
    deliver(Department.all)
    expect first.wait_for_exit(6s) == 0
  })
}

const displaced = "outline-import: this import can't go on: out is no longer its folder\n"

test "a forgotten worker doesn't overwrite the import that was run in its place" {
  with_college(() => {
    deliver([:art, :math, :chemistry])
    write_file("wrong", "ART1 art\nMATH1 typo\n")
    forgotten = start_command("wrong inbox out --deadline 3s")
    wait(1s)
    as_another_program(() => io.remove_tree("out"))
    expect run_at_once().exit_code == 1
    exit_code = forgotten.wait_for_exit(3s)
    expect read_file("out/accepted.outline") == accepted_without_physics
    expect exit_code == 3 and forgotten.stdout() == "accepted ART1\n"
    expect forgotten.stderr().ends_with(displaced)
  })
}

type Displacement = removed | moved | relinked

// Gives the worker a folder that can lose its name in this way.
fn prepare_out(how: Displacement) {
  as_another_program(() => if how is :relinked {
    io.make_folders("first")
    file_details.make_symlink("first", "out")
  } else {
    io.make_folders("out")
  })
}

// Takes OUT's name from its folder, and gives it to the folder "next" if there's one.
fn displace_out(how: Displacement) {
  as_another_program(() => {
    if how is :moved { io.rename("out", "first") } else { io.remove_tree("out") }
    if io.exists("next") {
      if how is :relinked {
        file_details.make_symlink("next", "out")
      } else {
        io.rename("next", "out")
      }
    }
  })
}

test "whenever and however another import gets OUT's name, the worker leaves it alone" {
  how = each(Displacement.all)
  with_college(() => {
    deliver([:art, :math])
    write_file("other", "MATH1 math\n")
    expect run_command("other inbox next").exit_code == 1
    theirs = entries_below("next")
    prepare_out(how)
    write_file("catalog", "ART1 art\nPHYS1 physics\n")
    process = start_at_once()
    (exit_code, had_saved_report) = at_each_operation(process, () => {
      own_folder = if how is :relinked { "first" } else { "out" }  // `read_file` follows no link.
      has_saved_report = read_file("{own_folder}/report.txt") is not none
      displace_out(how)
      has_saved_report
    })

    if had_saved_report is none { return }
    expect entries_below("out") == theirs
    if exit_code == 1 {
      expect had_saved_report == true
    } else if exit_code == 2 {  // It hadn't begun, so the other import is the one that it found.
      expect process.stdout() == "" and process.stderr().contains("this import has finished")
    } else {
      expect exit_code == 3 and process.stderr() == displaced
      expect printed_report(process.stdout()) == ""
    }
  })
}

test "a worker that has lost OUT stops at a late file, and saves no copy of it" {
  (how, has_successor) = (each(Displacement.all), each(true, false))
  with_college(() => {
    prepare_out(how)
    deliver([:art])
    process = start_import()
    wait(1s)
    if has_successor { as_another_program(() => io.make_folders("next/received")) }
    displace_out(how)
    deliver([:math])
    expect process.wait_for_exit(6s) == 3
    expect process.stdout() == "accepted ART1\n" and process.stderr().ends_with(displaced)
    expect read_file("first/received/math.outline") is none
    if has_successor {
      expect entries_below("out").map(entry => entry.0) == ["received"]
    } else {
      as_another_program(() => expect not io.exists("out"))
    }
  })
}

test "the results are kept apart from the inputs" {
  with_college(() => {
    for out in ["inbox", "inbox/out", "."] {
      expect run_command("catalog inbox {out}")
        == refusal("INBOX and OUT have to be separate folders")
    }

    write_file("out/accepted.outline", listing)
    expect run_command("out/accepted.outline inbox out") == refusal("CATALOG can't be in OUT")
  })
}

// Runs an import until it has math's and art's files, and then cuts the power.
fn interrupt_import() {
  deliver([:art, :math])
  process = start_import()
  wait(50s)
  expect announced(process.stdout()).sorted() == ["ART1", "MATH1", "MATH2"]
  power_loss()
}

test "the next run keeps what was received, and waits afresh for the rest" {
  with_college(() => {
    interrupt_import()
    remove_file(Department.art.path())
    write_file(Department.math.path(), "unit MATH1 Changed\n  requires MATH1\nend\n")
    write_file("catalog", "# A comment doesn't make it another catalog.\n{listing}")
    process = start_import()
    wait(50s)
    deliver([:chemistry, :physics])
    expect process.wait_for_exit(6s) == 0
    expect announced(process.stdout()) == ["ART1", "MATH1", "MATH2", "PHYS1", "CHEM1"]
  })
}

test "an import isn't picked up with another catalog, or from a damaged copy" {
  with_college(() => {
    interrupt_import()
    reordered = listing.lines().reversed().join("\n")
    reassigned = listing.replace("MATH1 math", "MATH1 art")
    shortened = listing.replace("MATH1 math\n", "")
    for other in [reordered, reassigned, shortened] {
      write_file("catalog", other)
      expect run_import() == refusal(
        "this import began with another catalog: see out/catalog.txt, or name a new folder"
      )
    }

    write_file("catalog", listing)
    write_file(
      "out/received/art.outline",
      each("unit ART1", "unit ART1 Draw\u{9b}ing\nend\n", "unit or Drawing\nend\n"),
    )
    expect run_import()
      == refusal("out/received/art.outline is damaged: remove it, or name a new folder")
  })
}

test "outlines that were in OUT before the import began aren't taken for its copies" {
  with_college(() => {
    deliver(Department.all)
    write_file("out/received/art.outline", "unit ART1 Last term's drawing\nend\n")
    expect run_import()
      == refusal("out/received isn't from this import: move it, or name a new folder")
  })
}

test "whatever is left of another term's import, none of it is used or overwritten" {
  with_college(() => {
    write_file("catalog", "ART1 art\nART2 art\n")
    write_file(Department.art.path(), "unit ART1 Last term's drawing\nend\n")
    expect run_import().exit_code == 1
    var kept = Map<Text, Text?>()
    for name in ["catalog.txt", "received/art.outline", "accepted.outline", "report.txt"] {
      if each(true, false) { kept[name] = read_file("out/{name}") }
    }

    for name, contents in kept {
      write_file("reused/{name}", contents else panic("it was saved"))
    }

    write_file("reused/log", "The registrar may keep other files here.")
    write_file("catalog", listing)
    deliver([:art, :math, :chemistry])
    result = run_at_once(out: "reused")
    for name, contents in kept { expect read_file("reused/{name}") == contents }
    if kept.is_empty() {
      expect read_file("reused/accepted.outline") == accepted_without_physics
    } else {
      expect result.exit_code == 2 and result.stdout == ""

      // A refusal leaves nothing behind that would let the next run in.
      expect run_at_once(out: "reused") == result
    }
  })
}

test "a copy that can't be read stops the worker, and doesn't cost its units" {
  with_college(() => {
    interrupt_import()
    remove_file(Department.art.path())
    main_host().edit_disk(disk => disk.denied = ["out/received/art.outline"])
    expect run_import() == CommandResult {
      exit_code: 3,
      stderr: "outline-import: out/received/art.outline: access is denied\n",
    }

    main_host().edit_disk(disk => disk.denied = [])
    expect run_import().exit_code == 1
    expect read_file("out/accepted.outline") == accepted_without_physics
  })
}

test "a full disk stops the worker, and isn't blamed on a department" {
  with_college(() => {
    process = start_import()
    wait(1s)
    deliver(Department.all)
    set_disk_fault(:full)
    expect process.wait_for_exit(6s) == 3
    expect process.stdout() == "" and read_file("out/report.txt") is none
    expect process.stderr().ends_with(".outline: the disk is full\n")
    set_disk_fault(:ok)
    expect run_import().exit_code == 0
  })
}

test "whatever crashes or fails, the results are those of an undisturbed run" {
  with_college(() => {
    deliver([:art, :math, :chemistry])
    write_file(Department.physics.path(), "end\n")
    _ = simulate(() => run_import())
    finish_import()
    expect read_file("out/accepted.outline") == accepted_without_physics
    expect read_file("out/report.txt") == """
      rejected CHEM1: requires PHYS1, which is rejected
      rejected PHYS1: physics.outline doesn't describe it

      """
    for department in [Department.art, :math, :chemistry] {
      expect read_file(department.path()) == department.contents
    }
  })
}

// This leaves out disk errors. If they go on through the deadline, the worker can't tell a missing
// file from an unreadable one, and rightly reports it as unreadable.
test "a crash while a file is awaited or given up on doesn't change the results" {
  with_college(() => {
    deliver([:art, :math, :chemistry])
    _ = simulate(except: [:error], () => run_import())
    finish_import()
    expect read_file("out/accepted.outline") == accepted_without_physics
    expect read_file("out/report.txt") == report_without_physics
  })
}

test "whatever crashes or fails, a unit that was announced stays accepted" {
  with_college(() => {
    deliver(Department.all)
    first = simulate(() => run_import())
    for department in Department.all { remove_file(department.path()) }
    power_loss()
    finish_import()
    accepted = read_file("out/accepted.outline") else panic("the import has finished")
    for code in announced(first.stdout) { expect accepted.contains("unit {code} ") }
  })
}

test "a signal stops the worker at once and rejects nothing, even while a read hangs" {
  (signal, exit_code) = each<(unix.SignalKind, Int)>((:hup, 129), (:int, 130), (:term, 143))
  with_college(() => {
    deliver([:art, :chemistry, :physics])
    set_disk_fault(:stalled(Department.physics.path()))
    process = start_import()
    wait(10s)
    process.signal(signal)
    expect process.wait_for_exit(100ms) == exit_code
    expect process.stdout() == "accepted ART1\n"
    expect process.stderr() == "waiting: math.outline is missing\n{stopped}"
    expect read_file("out/report.txt") is none and read_file("out/accepted.outline") is none

    set_disk_fault(:ok)
    deliver([:math])
    expect run_import().exit_code == 0
  })
}

// With no time to retry, a read that the stop cut short would be its file's last.
test "a stop at any file operation isn't taken for a failed file" {
  with_college(() => {
    deliver([:art, :math, :chemistry])
    process = start_at_once()
    (exit_code, signaled) = at_each_operation(process, () => process.signal(:term))
    expect exit_code == if signaled is none { 1 } else { 143 }
    if read_file("out/report.txt") is none { expect process.stderr() == stopped }
    finish_import()
    expect read_file("out/accepted.outline") == accepted_without_physics
    expect read_file("out/report.txt") == report_without_physics
  })
}

// A kill can leave a copy that's in place but not yet on the disk for good. The second run finds an
// empty inbox, since a save of its own would make the copies beside it durable too.
test "what's announced from a killed run's copies survives a power failure" {
  with_college(() => {
    deliver([:art, :math])
    operation = each(1..=max_operations)
    first = start_import()
    (_, killed) = at_operation(first, operation, 30s, () => first.signal(:kill))
    expect killed is not none
    for department in Department.all { remove_file(department.path()) }
    second = start_import()
    expect second.wait_for_exit(1s) is none
    promised = announced(second.stdout())
    expect announced(first.stdout()).all(code => promised.has(code))

    // So the kills range from before the first save to after the last.
    if operation == 1 { expect promised.is_empty() }
    if operation == max_operations { expect announced(first.stdout()).size == 3 }

    power_loss()
    third = run_at_once()
    expect third.exit_code == 1 and announced(third.stdout) == promised
  })
}

test "if nobody is reading its output, the worker stops and keeps its progress" {
  with_college(() => {
    process = start_import()
    process.close_output()
    deliver(Department.all)
    expect process.wait_for_exit(6s) == 3
    expect process.stderr() == "outline-import: standard output: it's closed\n"
    expect read_file("out/report.txt") is none
    expect run_import().exit_code == 0
  })
}

test "an import that was left on the disk is refused if its catalog is in another order" {
  with_college(() => {
    write_file("out/catalog.txt", "A a\nB a\n")
    expect import_at_once("B a\nA a\n", [("a", "unit A Art\nunit B Biology\nend\n")]) == refusal(
      "this import began with another catalog: see out/catalog.txt, or name a new folder"
    )
  })
}

test "a damaged copy is refused, even though its file in the inbox is whole" {
  with_college(() => {
    write_file("out/catalog.txt", "A a\n")
    write_file("out/received/a.outline", "unit A Ar")
    expect import_at_once("A a\n", [("a", "unit A Art\nend\n")])
      == refusal("out/received/a.outline is damaged: remove it, or name a new folder")
  })
}
