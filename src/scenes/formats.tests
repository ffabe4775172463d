// What an outline or the catalog may say, and in which encoding.
import server/scenarios { CommandResult, read_file, wait, write_file }
import ../main {
  Department, deliver, import_at_once, refusal, run_import, start_import, with_college,
}

with scenarios

type ByteOrder = little_endian | big_endian

fn in_utf16(text: Str, order: ByteOrder) -> List<u8> {
  var contents = List<u8>()
  for char in text.chars {
    unit = u16(Int(char))
    if order is :little_endian { contents.put_le16(unit) } else { contents.put_be16(unit) }
  }

  contents
}

test "an invalid file's units are told its first mistake" {
  long_code = "L".repeat(41)
  outlines: [(Str, [u8])] = [
    ("a", "unit {long_code} One\nunit {long_code} Two\nend\n"),
    ("b", "unit B Biology\nend\n\n# More\nunit B2 Botany\nend\n"),
    ("c", "requires A or\nunit C Civics\nend\n"),
    ("d", "unit D\nend\n"),
  ]
  with_college(() => {
    result = import_at_once("A a\nB b\nC c\nD d\n", outlines)
    expect result.exit_code == 1
    expect result.stdout == """
      withdrawn A: a.outline is invalid (line 2: {"L".repeat(40)}... is described twice)
      withdrawn B: b.outline is invalid (line 5: only comments may follow 'end')
      withdrawn C: c.outline is invalid (line 1: 'requires' has to follow a unit)
      withdrawn D: d.outline is invalid (line 1: expected 'unit CODE TITLE', 'requires CODE...' or 'end')

      """
  })
}

test "a folder is unreadable, and a file is half written unless 'end' has a line to itself" {
  outlines: [(Str, [u8])] = [
    ("b", "unit B Biology\nend # done\n"),
    ("c", "unit C Civics\rend\r"),
    ("d", "unit D Design\nend\n# Done\n"),
  ]
  with_college(() => {
    write_file("inbox/a.outline/draft", "unit A Art\nend\n")
    result = import_at_once("A a\nB b\nC c\nD d\n", outlines)
    expect result.exit_code == 1
    expect result.stdout == """
      accepted D
      withdrawn A: a.outline is unreadable (it's a folder)
      withdrawn B: b.outline is half written (it has no 'end' line)
      withdrawn C: c.outline is half written (it has no 'end' line)

      """
  })
}

test "a unit that isn't its department's own is ignored, in the departments' order" {
  outlines: [(Str, [u8])] = [
    ("a", "unit Z Forged\nunit A Art\nend\n"),
    ("z", "unit Z Zoology\n  requires A\nunit Q Unlisted\nend\n"),
    ("other", "junk"),
  ]
  with_college(() => {
    result = import_at_once("Z z\nA a\n", outlines)
    expect result.exit_code == 1
    expect result.stdout == """
      accepted A
      accepted Z
      ignored Q in z.outline: the catalog doesn't give it to that department
      ignored Z in a.outline: the catalog doesn't give it to that department

      """
  })
}

test "a file in UTF-16 is invalid, but without its mark it's taken for a half-written one" {
  (mark, problem) = each(
    ("\u{feff}", "is invalid (line 1: not UTF-8)"),
    ("", "is half written (it has no 'end' line)"),
  )
  contents = in_utf16("{mark}unit A Algebra\r\nend\r\n", each(ByteOrder.all))
  with_college(() => {
    expect import_at_once("A m\n", [("m", contents)])
      == CommandResult { exit_code: 1, stdout: "withdrawn A: m.outline {problem}\n" }
  })
}

test "a file in UTF-16 is tried again, and imported once it's saved as UTF-8" {
  contents = in_utf16("\u{feff}{Department.math.contents}", each(ByteOrder.all))
  with_college(() => {
    deliver([:art, :chemistry, :physics])
    write_file(Department.math.path(), contents)
    process = start_import()
    wait(59s)
    deliver([:math])
    expect process.wait_for_exit(2s) == 0
    expect process.stderr() == "waiting: math.outline is invalid (line 1: not UTF-8)\n"
  })
}

test "a control character beyond ASCII makes a file invalid, wherever it is on a line" {
  outlines: [(Str, [u8])] = [
    ("m", "unit A Alge\u{9b}bra\nend\n"),
    ("n", "unit B Biology\u{85}\nend\n"),
    ("o", "unit C Civics\n# note \u{80}\nend\n"),
    ("p", "unit D Design\n  requires A\nend\n"),
  ]
  with_college(() => {
    result = import_at_once("A m\nB n\nC o\nD p\n", outlines)
    expect read_file("out/accepted.outline") == "end\n"
    expect result.exit_code == 1
    expect result.stdout == """
      withdrawn A: m.outline is invalid (line 1: has a control character)
      withdrawn B: n.outline is invalid (line 1: has a control character)
      withdrawn C: o.outline is invalid (line 2: has a control character)
      withdrawn D: requires A, which is withdrawn because m.outline failed

      """
  })
}

// In UTF-8, several of these have a byte from 80 to 9F.
test "other characters beyond ASCII are imported as they are" {
  title = "Ångström’s optics – part\u{a0}I…"
  with_college(() => {
    expect import_at_once("A m\n", [("m", "\u{feff}unit A {title}\r\nend\r\n")])
      == CommandResult { stdout: "accepted A\n" }
    expect read_file("out/accepted.outline") == "unit A {title}\nend\n"
  })
}

test "a catalog with a control character beyond ASCII is refused" {
  with_college(() => {
    expect import_at_once("A m\n# Spring\u{9f}\n", [("m", "unit A Algebra\nend\n")])
      == refusal("catalog: line 2: has a control character")
  })
}

test "an empty catalog is an import of nothing" {
  with_college(() => {
    write_file("catalog", "")
    expect run_import() == CommandResult {}
    expect read_file("out/accepted.outline") == "end\n" and read_file("out/report.txt") == ""
  })
}

test "a catalog of only a comment is an import of nothing" {
  with_college(() => {
    expect import_at_once("# Nothing yet\n", [("a", "unit A Art\nend\n")]) == CommandResult {}
    expect read_file("out/accepted.outline") == "end\n" and read_file("out/report.txt") == ""
  })
}
