// Signals, crashes and failing disks, and the run that picks up after them.
import unix
import server/scenarios {
  CommandResult, main_host, power_loss, read_file, remove_file, set_disk_fault, wait, write_file,
}
import ../main {
  Department, accepted_without_physics, announced, at_each_operation, at_operation, deliver,
  finish_import, import_at_once, listing, max_operations, refusal, report_without_physics,
  run_at_once, run_import, start_at_once, start_import, stopped, with_college,
}

with scenarios

// Runs an import until it has math's and art's files, and then cuts the power.
fn interrupt_import() {
  deliver([:art, :math])
  process = start_import()
  wait(50s)
  expect announced(process.stdout()).sorted() == ["ART1", "MATH1", "MATH2"]
  power_loss()
}

test "a signal stops the worker at once and rejects nothing, even while a read hangs" {
  (signal, exit_code) = each<(unix.SignalKind, Int)>((:hup, 129), (:int, 130), (:term, 143))
  with_college(() => {
    deliver([:art, :chemistry, :physics])
    set_disk_fault(:stalled(Department.physics.path()))
    process = start_import()
    wait(10s)
    process.signal(signal)
    expect process.wait_for_exit(100ms) == exit_code
    expect process.stdout() == "accepted ART1\n"
    expect process.stderr() == "waiting: math.outline is missing\n{stopped}"
    expect read_file("out/report.txt") is none and read_file("out/accepted.outline") is none

    set_disk_fault(:ok)
    deliver([:math])
    expect run_import().exit_code == 0
  })
}

// With no time to retry, a read that the stop cut short would be its file's last.
test "a stop at any file operation isn't taken for a failed file" {
  with_college(() => {
    deliver([:art, :math, :chemistry])
    process = start_at_once()
    (exit_code, signaled) = at_each_operation(process, () => process.signal(:term))
    expect exit_code == if signaled is none { 1 } else { 143 }
    if read_file("out/report.txt") is none { expect process.stderr() == stopped }
    finish_import()
    expect read_file("out/accepted.outline") == accepted_without_physics
    expect read_file("out/report.txt") == report_without_physics
  })
}

test "a full disk stops the worker, and isn't blamed on a department" {
  with_college(() => {
    process = start_import()
    wait(1s)
    deliver(Department.all)
    set_disk_fault(:full)
    expect process.wait_for_exit(6s) == 3
    expect process.stdout() == "" and read_file("out/report.txt") is none
    expect process.stderr().ends_with(".outline: the disk is full\n")
    set_disk_fault(:ok)
    expect run_import().exit_code == 0
  })
}

test "if nobody is reading its output, the worker stops and keeps its progress" {
  with_college(() => {
    process = start_import()
    process.close_output()
    deliver(Department.all)
    expect process.wait_for_exit(6s) == 3
    expect process.stderr() == "outline-import: standard output: it's closed\n"
    expect read_file("out/report.txt") is none
    expect run_import().exit_code == 0
  })
}

test "whatever crashes or fails, the results are those of an undisturbed run" {
  with_college(() => {
    deliver([:art, :math, :chemistry])
    write_file(Department.physics.path(), "end\n")
    _ = simulate(() => run_import())
    finish_import()
    expect read_file("out/accepted.outline") == accepted_without_physics
    expect read_file("out/report.txt") == """
      rejected CHEM1: requires PHYS1, which is rejected
      rejected PHYS1: physics.outline doesn't describe it

      """
    for department in [Department.art, :math, :chemistry] {
      expect read_file(department.path()) == department.contents
    }
  })
}

// This leaves out disk errors. If they go on through the deadline, the worker can't tell a missing
// file from an unreadable one, and rightly reports it as unreadable.
test "a crash while a file is awaited or given up on doesn't change the results" {
  with_college(() => {
    deliver([:art, :math, :chemistry])
    _ = simulate(except: [:error], () => run_import())
    finish_import()
    expect read_file("out/accepted.outline") == accepted_without_physics
    expect read_file("out/report.txt") == report_without_physics
  })
}

test "whatever crashes or fails, a unit that was announced stays accepted" {
  with_college(() => {
    deliver(Department.all)
    first = simulate(() => run_import())
    for department in Department.all { remove_file(department.path()) }
    power_loss()
    finish_import()
    accepted = read_file("out/accepted.outline") else panic("the import has finished")
    for code in announced(first.stdout) { expect accepted.contains("unit {code} ") }
  })
}

// A kill can leave a copy that's in place but not yet on the disk for good. The second run finds an
// empty inbox, since a save of its own would make the copies beside it durable too.
test "what's announced from a killed run's copies survives a power failure" {
  with_college(() => {
    deliver([:art, :math])
    operation = each(1..=max_operations)
    first = start_import()
    (_, killed) = at_operation(first, operation, 30s, () => first.signal(:kill))
    expect killed is not none
    for department in Department.all { remove_file(department.path()) }
    second = start_import()
    expect second.wait_for_exit(1s) is none
    promised = announced(second.stdout())
    expect announced(first.stdout()).all(code => promised.has(code))

    // So the kills range from before the first save to after the last.
    if operation == 1 { expect promised.is_empty() }
    if operation == max_operations { expect announced(first.stdout()).size == 3 }

    power_loss()
    third = run_at_once()
    expect third.exit_code == 1 and announced(third.stdout) == promised
  })
}

test "the next run keeps what was received, and waits afresh for the rest" {
  with_college(() => {
    interrupt_import()
    remove_file(Department.art.path())
    write_file(Department.math.path(), "unit MATH1 Changed\n  requires MATH1\nend\n")
    write_file("catalog", "# A comment doesn't make it another catalog.\n{listing}")
    process = start_import()
    wait(50s)
    deliver([:chemistry, :physics])
    expect process.wait_for_exit(6s) == 0
    expect announced(process.stdout()) == ["ART1", "MATH1", "MATH2", "PHYS1", "CHEM1"]
  })
}

test "an import that an earlier release left unfinished is picked up, and is then final" {
  with_college(() => {
    units = "A a\nB b\nC c\n"
    write_file("out/catalog.txt", units)
    write_file("out/received/a.outline", "unit A Art\nend\n")
    expect import_at_once(units, [("a", "unit A Ar"), ("b", "unit B Biology\n  requires A\nend\n")])
      == CommandResult {
        exit_code: 1,
        stdout: "accepted A\naccepted B\nwithdrawn C: c.outline is missing\n",
      }

    expect import_at_once(units, [("c", "unit C Civics\nend\n")])
      == refusal("this import has finished: see out/report.txt, or name a new folder")
  })
}

test "an import isn't picked up with another catalog, or from a damaged copy" {
  with_college(() => {
    interrupt_import()
    reordered = listing.lines().reversed().join("\n")
    reassigned = listing.replace("MATH1 math", "MATH1 art")
    incomplete = listing.replace("MATH1 math\n", "")
    for other in [reordered, reassigned, incomplete] {
      write_file("catalog", other)
      expect run_import() == refusal(
        "this import began with another catalog: see out/catalog.txt, or name a new folder"
      )
    }

    write_file("catalog", listing)
    write_file(
      "out/received/art.outline",
      each("unit ART1", "unit ART1 Draw\u{9b}ing\nend\n", "unit or Drawing\nend\n"),
    )
    expect run_import()
      == refusal("out/received/art.outline is damaged: remove it, or name a new folder")
  })
}

test "an import that was left on the disk is refused if its catalog is in another order" {
  with_college(() => {
    write_file("out/catalog.txt", "A a\nB a\n")
    expect import_at_once("B a\nA a\n", [("a", "unit A Art\nunit B Biology\nend\n")]) == refusal(
      "this import began with another catalog: see out/catalog.txt, or name a new folder"
    )
  })
}

test "a damaged copy is refused, even though its file in the inbox is whole" {
  with_college(() => {
    write_file("out/catalog.txt", "A a\n")
    write_file("out/received/a.outline", "unit A Ar")
    expect import_at_once("A a\n", [("a", "unit A Art\nend\n")])
      == refusal("out/received/a.outline is damaged: remove it, or name a new folder")
  })
}

test "a copy that can't be read stops the worker, and doesn't cost its units" {
  with_college(() => {
    interrupt_import()
    remove_file(Department.art.path())
    main_host().edit_disk(disk => disk.denied = ["out/received/art.outline"])
    expect run_import() == CommandResult {
      exit_code: 3,
      stderr: "outline-import: out/received/art.outline: access is denied\n",
    }

    main_host().edit_disk(disk => disk.denied = [])
    expect run_import().exit_code == 1
    expect read_file("out/accepted.outline") == accepted_without_physics
  })
}
