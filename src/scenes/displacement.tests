// A worker whose OUT is removed, moved or replaced.
import file_details
import io
import server/scenarios { read_file, run_command, start_command, wait, write_file }
import ../main {
  accepted_without_physics, as_another_program, at_each_operation, deliver, entries_below,
  printed_report, run_at_once, start_at_once, start_import, with_college,
}

with scenarios

const displaced = "outline-import: this import can't go on: out is no longer its folder\n"

type Displacement = removed | moved | relinked

// Gives the worker a folder that can lose its name in this way.
fn prepare_out(how: Displacement) {
  as_another_program(() => if how is :relinked {
    io.make_folders("first")
    file_details.make_symlink("first", "out")
  } else {
    io.make_folders("out")
  })
}

// Takes OUT's name from its folder, and gives it to the folder "next" if there's one.
fn displace_out(how: Displacement) {
  as_another_program(() => {
    if how is :moved { io.rename("out", "first") } else { io.remove_tree("out") }
    if io.exists("next") {
      if how is :relinked {
        file_details.make_symlink("next", "out")
      } else {
        io.rename("next", "out")
      }
    }
  })
}

test "a forgotten worker doesn't overwrite the import that was run in its place" {
  with_college(() => {
    deliver([:art, :math, :chemistry])
    write_file("wrong", "ART1 art\nMATH1 typo\n")
    forgotten = start_command("wrong inbox out --deadline 3s")
    wait(1s)
    as_another_program(() => io.remove_tree("out"))
    expect run_at_once().exit_code == 1
    exit_code = forgotten.wait_for_exit(3s)
    expect read_file("out/accepted.outline") == accepted_without_physics
    expect exit_code == 3 and forgotten.stdout() == "accepted ART1\n"
    expect forgotten.stderr().ends_with(displaced)
  })
}

test "whenever and however another import gets OUT's name, the worker leaves it alone" {
  how = each(Displacement.all)
  with_college(() => {
    deliver([:art, :math])
    write_file("other", "MATH1 math\n")
    expect run_command("other inbox next").exit_code == 1
    theirs = entries_below("next")
    prepare_out(how)
    write_file("catalog", "ART1 art\nPHYS1 physics\n")
    process = start_at_once()
    (exit_code, had_saved_report) = at_each_operation(process, () => {
      own_folder = if how is :relinked { "first" } else { "out" }  // `read_file` follows no link.
      has_saved_report = read_file("{own_folder}/report.txt") is not none
      displace_out(how)
      has_saved_report
    })

    if had_saved_report is none { return }
    expect entries_below("out") == theirs
    if exit_code == 1 {
      expect had_saved_report == true
    } else if exit_code == 2 {  // It hadn't begun, so the other import is the one that it found.
      expect process.stdout() == "" and process.stderr().contains("this import has finished")
    } else {
      expect exit_code == 3 and process.stderr() == displaced
      expect printed_report(process.stdout()) == ""
    }
  })
}

test "a worker that has lost OUT stops at a late file, and saves no copy of it" {
  (how, has_successor) = (each(Displacement.all), each(true, false))
  with_college(() => {
    prepare_out(how)
    deliver([:art])
    process = start_import()
    wait(1s)
    if has_successor { as_another_program(() => io.make_folders("next/received")) }
    displace_out(how)
    deliver([:math])
    expect process.wait_for_exit(6s) == 3
    expect process.stdout() == "accepted ART1\n" and process.stderr().ends_with(displaced)
    expect read_file("first/received/math.outline") is none
    if has_successor {
      expect entries_below("out").map(entry => entry.0) == ["received"]
    } else {
      as_another_program(() => expect not io.exists("out"))
    }
  })
}
