// A worker that's suspended, and mustn't blame a file for it.
import server/scenarios { read_file, set_disk_fault, wait }
import ../main {
  Department, at_each_operation, deliver, finish_import, printed_report, report_without_math,
  report_without_physics, start_at_once, with_college,
}

with scenarios

test "a whole file isn't withdrawn because the worker was suspended during its last read" {
  with_college(() => {
    deliver(Department.all)
    set_disk_fault(:stalled(Department.math.path()))  // This only keeps the read under way.
    process = start_at_once()
    wait(1s)
    process.signal(:stop)
    set_disk_fault(:ok)
    wait(31s)
    process.signal(:cont)
    expect process.wait_for_exit(1s) == 0
  })
}

// The runtime has a time limit of its own for the first operation, which reads the catalog, and for
// some in OUT. If one runs out, the worker refuses to start or stops, as for any error there.
test "a suspension at any later file operation costs no unit, and fails no check at the start" {
  with_college(() => {
    deliver([:art, :math, :chemistry])
    process = start_at_once()
    (exit_code, _) = at_each_operation(process, first: 2, time_limit: 2h, () => wait(1h))
    has_failed_in_out = process.stderr().starts_with("outline-import: out")
    expect exit_code == if has_failed_in_out { 3 } else { 1 }
    finish_import()
    expect read_file("out/report.txt") == report_without_physics
  })
}

test "however often the worker is suspended, a file gets --read-timeout of its running time" {
  (suspensions, answers) = (each(1, 2, 10), each(true, false))
  with_college(() => {
    deliver(Department.all)
    set_disk_fault(:stalled(Department.math.path()))
    process = start_at_once()
    for _ in 0..suspensions {
      wait(20s / suspensions)
      process.signal(:stop)
      wait(31s)
      process.signal(:cont)
    }

    expect process.wait_for_exit(1s) is none
    if answers { set_disk_fault(:ok) }
    expect process.wait_for_exit(10s) == if answers { 0 } else { 1 }
    expect printed_report(process.stdout())
      == if answers { "" } else { report_without_math("is unreadable (no answer in 30s)") }
  })
}
