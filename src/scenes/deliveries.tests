// Files that come late, broken or never, and the deadline.
import tasks
import server/scenarios { CommandResult, main_host, read_file, wait, write_file }
import ../main {
  Department, Habit, accepted_without_physics, announced, deliver, play, printed_report,
  report_without_math, report_without_physics, run_at_once, run_import, start_import, with_college,
}

with scenarios

test "whichever file finishes first, each unit is accepted after its prerequisites" {
  with_college(() => {
    deliver(Department.all)
    result = simulate(only: [], () => run_import())
    expect result.exit_code == 0 and printed_report(result.stdout) == ""
    expect announced(result.stdout).count(code => code == "ART1") == 1
    expect announced(result.stdout).filter(code => code != "ART1")
      == ["MATH1", "MATH2", "PHYS1", "CHEM1"]
  })
}

test "the accepted units and the report are saved, in catalog order" {
  with_college(() => {
    deliver([:art, :math, :chemistry])
    result = run_import()
    expect read_file("out/accepted.outline") == accepted_without_physics
    expect printed_report(result.stdout) == report_without_physics
    expect read_file("out/report.txt") == printed_report(result.stdout)
  })
}

test "a failed file takes its own units and their dependents with it, and no others" {
  (contents, problem) = each(
    ("", "is half written (it has no 'end' line)"),
    ("unit MATH1 Calculus\nunit MA", "is half written (it has no 'end' line)"),
    ("unit MATH1 A\nunit MATH1 B\nend", "is invalid (line 2: MATH1 is described twice)"),
  )
  with_college(() => {
    deliver([:art, :chemistry, :physics])
    write_file(Department.math.path(), contents)
    result = run_import()
    expect result.exit_code == 1
    expect result.stdout == "accepted ART1\n{report_without_math(problem)}"
  })
}

test "units are held for a late file, and the run ends as soon as it's read" {
  with_college(() => {
    deliver([:art, :chemistry, :physics])
    process = start_import()
    wait(20s)
    expect process.stdout() == "accepted ART1\n"
    deliver([:math])
    expect process.wait_for_exit(6s) == 0
    expect announced(process.stdout()) == ["ART1", "MATH1", "MATH2", "PHYS1", "CHEM1"]
  })
}

test "a file that's half written, then invalid, then mended is imported" {
  with_college(() => {
    deliver([:art, :chemistry, :physics])
    process = start_import()
    for contents in ["unit MATH1 Calculus\nunit MATH2 Algebra\n", "unit MATH1\nend\n"] {
      wait(10s)
      write_file(Department.math.path(), contents)
    }

    wait(10s)
    expect process.stdout() == "accepted ART1\n"
    deliver([:math])
    expect process.wait_for_exit(6s) == 0
    expect process.stderr() == """
      waiting: math.outline is missing
      waiting: math.outline is half written (it has no 'end' line)
      waiting: math.outline is invalid (line 1: expected 'unit CODE TITLE', 'requires CODE...' or 'end')

      """
  })
}

test "an unreadable file is tried again until the deadline" {
  is_mended = each(true, false)
  with_college(() => {
    deliver(Department.all)
    main_host().edit_disk(disk => disk.denied = [Department.math.path()])
    process = start_import()
    wait(30s)
    if is_mended { main_host().edit_disk(disk => disk.denied = []) }
    expect process.wait_for_exit(31s) == if is_mended { 0 } else { 1 }
    expect printed_report(process.stdout())
      == if is_mended { "" } else { report_without_math("is unreadable (access is denied)") }
  })
}

test "a file that never comes is given up on at the deadline, and no sooner" {
  with_college(() => {
    deliver([:art, :chemistry, :physics])
    process = start_import()
    expect process.wait_for_exit(59900ms) is none
    expect process.wait_for_exit(1s) == 1
    expect process.stdout() == "accepted ART1\n{report_without_math("is missing")}"
  })
}

test "a file that comes just before the deadline is imported" {
  with_college(() => {
    deliver([:art, :chemistry, :physics])
    process = start_import()
    wait(59990ms)
    deliver([:math])
    expect process.wait_for_exit(1s) == 0
  })
}

test "a passing error at the deadline doesn't cost a department its units" {
  with_college(() => {
    deliver([:art, :chemistry, :physics])
    process = start_import()
    wait(59s)
    deliver([:math])
    main_host().edit_disk(disk => disk.denied = [Department.math.path()])
    wait(1150ms)
    main_host().edit_disk(disk => disk.denied = [])
    expect process.wait_for_exit(1s) == 0
    expect process.stderr().contains("math.outline is unreadable")
  })
}

test "with a deadline of 0s, no file is waited for" {
  with_college(() => {
    deliver([:art, :chemistry, :physics])
    expect run_at_once() == CommandResult {
      exit_code: 1,
      stdout: "accepted ART1\n{report_without_math("is missing")}",
    }
  })
}

test "an inbox that goes away isn't reported as a file that was never sent" {
  with_college(() => {
    deliver([:art, :chemistry, :physics])
    process = start_import()
    wait(1s)
    main_host().edit_disk(disk => disk.denied = ["inbox"])
    expect process.wait_for_exit(2m) == 1
    expect printed_report(process.stdout())
      == report_without_math("is unreadable (the inbox can't be opened: access is denied)")
  })
}

test "departments deliver late, broken or never, all at the same time" (
  art: Habit,
  chemistry: Habit,
  math: Habit,
  physics: Habit,
) {
  habits = [art, chemistry, math, physics]
  fates: [(Str, Bool)] = [
    ("CHEM1", chemistry.is_in_time() and physics.is_in_time() and math.is_in_time()),
    ("ART1", art.is_in_time()),
    ("PHYS1", physics.is_in_time() and math.is_in_time()),
    ("MATH2", math.is_in_time()),
    ("MATH1", math.is_in_time()),
  ]
  accepted = fates.filter(fate => fate.1).map(fate => copy fate.0)
  withdrawn = fates.filter(fate => not fate.1).map(fate => "withdrawn {fate.0}")
  with_college(() => {
    (result, _) = tasks.all(
      () => run_import("--jobs 2"),
      () => tasks.each_index(habits.size, i => play(Department.all[i], habits[i])),
    )
    expect announced(result.stdout).sorted() == accepted.sorted()
    expect printed_report(result.stdout).lines().map(line => copy line.cut(':').0) == withdrawn
    expect result.exit_code == if withdrawn.is_empty() { 0 } else { 1 }
  })
}
