// Reads that get no answer, and the limits of --jobs and --read-timeout.
import file_details
import server/scenarios { HostProcess, read_file, set_disk_fault, start_command, wait, write_file }
import ../main {
  Department, announced, as_another_program, at_operation, deliver, printed_report,
  report_without_math, start_at_once, start_import, stopped, with_college,
}

with scenarios

// Starts an import, and has the path hang just before each of its first file operations in turn.
// Those take in the checks at the start and the first attempts at every file.
fn start_and_hang(path: Str) -> HostProcess {
  deliver([:art, :math])
  process = start_import("--read-timeout 20s")
  (_, hung) =
    at_operation(process, each(1..=120), 15s, () => set_disk_fault(:stalled(path), optional: true))
  expect hung is not none
  process
}

test "an inbox that has hung before the worker starts is refused after --read-timeout" {
  with_college(() => {
    set_disk_fault(:stalled("inbox"))
    process = start_import("--read-timeout 20s")
    expect process.wait_for_exit(19s) is none
    expect process.wait_for_exit(2s) == 2
    expect process.stderr() == "outline-import: inbox: no answer in 20s\n"
  })
}

test "a file that hangs holds up no other" {
  with_college(() => {
    deliver(Department.all)
    set_disk_fault(:stalled(Department.chemistry.path()))
    process = start_import("--read-timeout 20s")
    wait(1s)
    expect announced(process.stdout()).sorted() == ["ART1", "MATH1", "MATH2", "PHYS1"]
    expect process.wait_for_exit(1h) == 1
    expect printed_report(process.stdout())
      == "withdrawn CHEM1: chemistry.outline is unreadable (no answer in 20s)\n"
  })
}

// The reads begin at about 0 s, 25 s, 50 s and 75 s, and the one at 75 s has to be the last.
test "a file that hangs gets only one more read after the deadline" {
  with_college(() => {
    deliver(Department.all)
    set_disk_fault(:stalled(Department.math.path()))
    process = start_import("--read-timeout 25s")
    expect process.wait_for_exit(100s) is none
    expect process.wait_for_exit(1s) == 1
    expect printed_report(process.stdout())
      == report_without_math("is unreadable (no answer in 25s)")
  })
}

test "if every file hangs, each is read at most twice more once the deadline has come" {
  jobs = each(1, 2, 4)
  timeout = each(7s, 25s, 30s, 90s)
  with_college(() => {
    process = start_import("--jobs {jobs} --read-timeout {timeout.seconds()}s")
    wait(1s)
    set_disk_fault(:stalled("inbox"))
    expect process.wait_for_exit(59s) is none
    round_of_reads = timeout * Department.all.size.ceil_div(jobs)
    expect process.wait_for_exit(round_of_reads * 2 + 100ms) == 1
    report = printed_report(process.stdout()).lines()
    expect report.size == 5 and report.all(line => line.ends_with("(no answer in {timeout})"))
  })
}

// With the longest timeout, the hung read has the only job from the start until after the deadline.
test "a whole file is imported though hung reads take up all of --jobs through the deadline" {
  timeout = each(7s, 25s, 30s, 90s)
  arrival = each(0s, 30s, 59990ms)
  with_college(() => {
    deliver([:art, :chemistry, :physics])
    set_disk_fault(:stalled(Department.chemistry.path()))
    process = start_import("--jobs 1 --read-timeout {timeout.seconds()}s")
    wait(arrival)
    deliver([:math])
    expect process.wait_for_exit(1m - arrival + timeout * 2 + 100ms) == 1
    expect announced(process.stdout()).sorted() == ["ART1", "MATH1", "MATH2", "PHYS1"]
    expect printed_report(process.stdout())
      == "withdrawn CHEM1: chemistry.outline is unreadable (no answer in {timeout})\n"
  })
}

// A scene can only stall one file, so the second hung file is another name for the first.
test "a whole file is imported though two hung files take up both of two jobs" {
  timeout = each(7s, 90s)
  with_college(() => {
    deliver([:chemistry, :physics])
    as_another_program(
      () => file_details.make_hard_link("inbox/chemistry.outline", "inbox/art.outline")
    )
    set_disk_fault(:stalled(Department.chemistry.path()))
    process = start_import("--jobs 2 --read-timeout {timeout.seconds()}s")
    wait(59990ms)
    deliver([:math])
    expect process.wait_for_exit(timeout * 2 + 100ms) == 1
    expect process.stdout() == """
      accepted MATH1
      accepted MATH2
      accepted PHYS1
      withdrawn CHEM1: chemistry.outline is unreadable (no answer in {timeout})
      withdrawn ART1: art.outline is unreadable (no answer in {timeout})

      """
  })
}

test "a read is given all of a long --read-timeout, and no more" {
  answers = each(true, false)
  with_college(() => {
    deliver(Department.all)
    set_disk_fault(:stalled(Department.math.path()))
    process = start_at_once("--read-timeout 300s")
    expect process.wait_for_exit(299s) is none
    if answers { set_disk_fault(:ok) }
    expect process.wait_for_exit(2s) == if answers { 0 } else { 1 }
    expect printed_report(process.stdout())
      == if answers { "" } else { report_without_math("is unreadable (no answer in 300s)") }
  })
}

// The last read begins within 30 s of the deadline, and takes 30 s more.
test "by default, the deadline is 10 minutes and a read may take 30 s" {
  with_college(() => {
    deliver(Department.all)
    set_disk_fault(:stalled(Department.math.path()))
    process = start_command("catalog inbox out")
    expect process.wait_for_exit(10m + 29s) is none
    expect process.wait_for_exit(32s) == 1
    expect printed_report(process.stdout())
      == report_without_math("is unreadable (no answer in 30s)")
  })
}

test "no more files are read at once than --jobs allows" {
  with_college(() => {
    write_file("catalog", "ART1 art\nMATH1 math\nPHYS1 physics\n")
    deliver(Department.all)
    process = start_import("--jobs 1 --read-timeout 20s")
    set_disk_fault(:stalled(Department.art.path()))
    wait(19s)
    expect process.stdout() == ""
    wait(2s)
    expect process.stdout().starts_with("accepted MATH1\n")
  })
}

test "whenever an input hangs, the run ends by itself" {
  with_college(() => {
    process = start_and_hang(each("catalog", "inbox"))
    exit_code = process.wait_for_exit(1m + 20s * 2)
    expect exit_code == if read_file("out/report.txt") is none { 2 } else { 1 }
  })
}

test "whenever an input hangs, a signal stops the worker at once" {
  with_college(() => {
    process = start_and_hang(each("catalog", "inbox"))
    process.signal(:term)
    expect process.wait_for_exit(100ms) == 143
    expect process.stderr().ends_with(stopped) and read_file("out/report.txt") is none
  })
}
