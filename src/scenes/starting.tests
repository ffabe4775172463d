// What's refused at the start, and when an import counts as finished.
import server/scenarios { CommandResult, read_file, run_command, wait, write_file }
import ../main {
  Department, accepted_without_physics, deliver, entries_below, import_at_once, listing, refusal,
  report_without_math, run_at_once, run_import, start_import, with_college,
}

with scenarios

const stray_report = "out/report.txt isn't from this import: move it, or name a new folder"

// What the worker says of an OUT that has these, or none if it goes ahead.
table verdict(catalog: Bool, copy_of_a: Bool, accepted: Bool, report: Bool) -> Str? {
  true  | _     | true  | true  => "this import has finished"
  true  | _     | false | true  => "out/report.txt has no accepted.outline beside it"
  true  | _     | _     | false => none
  false | false | false | false => none
  false | _     | _     | _     => "isn't from this import"
}

test "a wrong catalog, inbox or option is refused" {
  with_college(() => {
    expect run_command("nothing inbox out") == refusal("nothing: no such file or folder")
    expect run_command("catalog nothing out") == refusal("nothing: no such file or folder")
    expect run_import("--jobs 0").exit_code == 2 and run_import("--read-timeout 0s").exit_code == 2
    write_file("catalog", "A a\nA b\n")
    expect run_import() == refusal("catalog: line 2: A is listed twice")
  })
}

test "the results are kept apart from the inputs" {
  with_college(() => {
    for out in ["inbox", "inbox/out", "."] {
      expect run_command("catalog inbox {out}")
        == refusal("INBOX and OUT have to be separate folders")
    }

    write_file("out/accepted.outline", listing)
    expect run_command("out/accepted.outline inbox out") == refusal("CATALOG can't be in OUT")
  })
}

test "two workers can't share an import" {
  with_college(() => {
    first = start_import()
    wait(1s)
    expect run_import() == refusal("another import is running in out")
    deliver(Department.all)
    expect first.wait_for_exit(6s) == 0
  })
}

test "outlines that were in OUT before the import began aren't taken for its copies" {
  with_college(() => {
    deliver(Department.all)
    write_file("out/received/art.outline", "unit ART1 Last term's drawing\nend\n")
    expect run_import()
      == refusal("out/received isn't from this import: move it, or name a new folder")
  })
}

test "whatever is left of another term's import, none of it is used or overwritten" {
  with_college(() => {
    write_file("catalog", "ART1 art\nART2 art\n")
    write_file(Department.art.path(), "unit ART1 Last term's drawing\nend\n")
    expect run_import().exit_code == 1
    var kept = Map<Text, Text?>()
    for name in ["catalog.txt", "received/art.outline", "accepted.outline", "report.txt"] {
      if each(true, false) { kept[name] = read_file("out/{name}") }
    }

    for name, contents in kept {
      write_file("reused/{name}", contents else panic("it was saved"))
    }

    write_file("reused/log", "The registrar may keep other files here.")
    write_file("catalog", listing)
    deliver([:art, :math, :chemistry])
    result = run_at_once(out: "reused")
    for name, contents in kept { expect read_file("reused/{name}") == contents }
    if kept.is_empty() {
      expect read_file("reused/accepted.outline") == accepted_without_physics
    } else {
      expect result.exit_code == 2 and result.stdout == ""

      // A refusal leaves nothing behind that would let the next run in.
      expect run_at_once(out: "reused") == result
    }
  })
}

test "a finished import is final, and a new folder starts another" {
  with_college(() => {
    deliver([:art, :chemistry, :physics])
    expect run_import().exit_code == 1
    deliver([:math])
    expect run_import()
      == refusal("this import has finished: see out/report.txt, or name a new folder")
    expect read_file("out/report.txt") == report_without_math("is missing")
    expect run_command("catalog inbox again").exit_code == 0
  })
}

test "an import that never began isn't called finished because its output goes to report.txt" {
  with_college(() => {
    deliver(Department.all)
    write_file("out/report.txt", "")
    expect run_import() == refusal(stray_report)
    expect run_import() == refusal(stray_report)
  })
}

test "an import is only called finished if OUT has its catalog, its result and its report" {
  files: [(Str, Str, Bool)] = [
    ("catalog.txt", "A a\nB b\n", each(true, false)),
    ("received/a.outline", "unit A Art\nend\n", each(true, false)),
    ("accepted.outline", "end\n", each(true, false)),
    ("report.txt", each("", "withdrawn Z: z.outline is missing\n"), each(true, false)),
  ]
  outlines: [(Str, [u8])] = [
    ("a", "unit A Art\nend\n"),
    ("b", "unit B Biology\n  requires A\nend\n"),
  ]
  with_college(() => {
    write_file("out/notes.txt", "Spring\n")
    for (name, contents, is_there) in files {
      if is_there { write_file("out/{name}", contents) }
    }

    found = entries_below("out")
    result = import_at_once("A a\nB b\n", outlines)
    if verdict(files[0].2, files[1].2, files[2].2, files[3].2) is some(words) {
      expect result.exit_code == 2 and result.stdout == "" and result.stderr.contains(words)
      expect entries_below("out") == found
    } else {
      expect result == CommandResult { stdout: "accepted A\naccepted B\n" }
    }
  })
}
