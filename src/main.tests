// These tests run the real main on a simulated machine, and play the departments.
import server/scenarios {
  CommandResult, HostProcess, run_command, set_disk_fault, start_command, wait, write_file,
}

with scenarios

// Physics depends on math, and chemistry on physics. Art depends on nobody.
const listing = "CHEM1 chemistry\nART1 art\nPHYS1 physics\nMATH2 math\nMATH1 math\n"

table Department | contents: Str {
  art            | "unit ART1 Drawing\nend\n"
  chemistry      | "unit CHEM1 Bonds\n  requires PHYS1\nend\n"
  math           | "unit MATH1 Calculus\nunit MATH2 Algebra\n  requires MATH1\nend\n"
  physics        | "unit PHYS1 Mechanics\n  requires MATH2\nend\n"
}

fn Department.path(self) -> Text { "inbox/{@name}.outline" }

fn deliver(departments: [Department]) {
  for department in departments { write_file(department.path(), department.contents) }
}

fn with_college(scene: fn()) {
  files: [(Str, [u8])] = [("catalog", listing), ("inbox/notes.txt", "This isn't an outline.")]
  scenarios.run(main, autostart: false, files: files, scene)
}

fn run_import(options: Str = "") -> CommandResult { run_command("catalog inbox {options}") }
fn start_import(options: Str = "") -> HostProcess { start_command("catalog inbox {options}") }

// The units that a run has said are accepted, in the order that it said so.
fn announced(stdout: Str) -> List<Text> {
  stdout.lines().filter_map(line => line.strip_prefix("accepted ").map(code => copy code))
}

fn printed_report(stdout: Str) -> Text {
  stdout.lines().filter(line => not line.starts_with("accepted ")).map(line => "{line}\n").join("")
}

// The report when math's file fails for this reason, and the others arrive.
fn report_without_math(problem: Str) -> Text {
  """
    withdrawn CHEM1: requires PHYS1, which is withdrawn because math.outline failed
    withdrawn PHYS1: requires MATH2, which is withdrawn because math.outline failed
    withdrawn MATH2: math.outline {problem}
    withdrawn MATH1: math.outline {problem}

    """
}

fn refusal(message: Str) -> CommandResult {
  CommandResult { exit_code: 2, stderr: "outline-import: {message}\n" }
}

test "whichever file finishes first, each unit is accepted after its prerequisites" {
  with_college(() => {
    deliver(Department.all)
    result = simulate(only: [], () => run_import())
    expect result.exit_code == 0 and printed_report(result.stdout) == ""
    expect announced(result.stdout).count(code => code == "ART1") == 1
    expect announced(result.stdout).filter(code => code != "ART1")
      == ["MATH1", "MATH2", "PHYS1", "CHEM1"]
  })
}

test "a failed file takes its own units and their dependents with it, and no others" {
  (contents, problem) = each(
    ("", "is half written (it has no 'end' line)"),
    ("unit MATH1 Calculus\nunit MA", "is half written (it has no 'end' line)"),
    ("unit MATH1 A\nunit MATH1 B\nend", "is invalid (line 2: MATH1 is described twice)"),
  )
  with_college(() => {
    deliver([:art, :chemistry, :physics])
    write_file(Department.math.path(), contents)
    result = run_import()
    expect result.exit_code == 1
    expect result.stdout == "accepted ART1\n{report_without_math(problem)}"
  })
}

test "a file that hangs holds up no other" {
  with_college(() => {
    deliver(Department.all)
    set_disk_fault(:stalled(Department.chemistry.path()))
    process = start_import("--read-timeout 20s")
    wait(1s)
    expect announced(process.stdout()).sorted() == ["ART1", "MATH1", "MATH2", "PHYS1"]
    expect process.wait_for_exit(1h) == 1
    expect printed_report(process.stdout())
      == "withdrawn CHEM1: chemistry.outline is unreadable (no answer in 20s)\n"
  })
}

test "no more files are read at once than --jobs allows" {
  with_college(() => {
    write_file("catalog", "ART1 art\nMATH1 math\nPHYS1 physics\n")
    deliver(Department.all)
    process = start_import("--jobs 1 --read-timeout 20s")
    set_disk_fault(:stalled(Department.art.path()))
    wait(19s)
    expect process.stdout() == ""
    wait(2s)
    expect process.stdout().starts_with("accepted MATH1\n")
  })
}

test "a wrong catalog, inbox or option is refused" {
  with_college(() => {
    expect run_command("nothing inbox") == refusal("nothing: no such file or folder")
    expect run_command("catalog nothing") == refusal("nothing: no such file or folder")
    expect run_import("--jobs 0").exit_code == 2 and run_import("--read-timeout 0s").exit_code == 2
    write_file("catalog", "A a\nA b\n")
    expect run_import() == refusal("catalog: line 2: A is listed twice")
  })
}
