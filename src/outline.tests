const sample = """
  # Mathematics, spring term
  unit MATH101 Calculus   à la carte

  unit MATH201 The end
    requires MATH101 end
    requires CS101 MATH101
  end
  """

fn mistake_in(text: Str) -> Text {
  _ = parse(text) catch flaw {
    return if flaw is :invalid(mistake) { mistake.describe() } else { "half written" }
  }

  "none"
}

test "an outline has its units' titles, and each prerequisite once" {
  expect parse(sample).units.into_list() == [
    ("MATH101", Unit { title: "Calculus à la carte", requirements: Requirements {} }),
    (
      "MATH201",
      Unit {
        title: "The end",
        requirements: Requirements { prerequisites: ["MATH101", "end", "CS101"] },
      },
    ),
  ]
}

test "a file from a Windows editor is the same outline" {
  expect parse("\u{feff}{sample.replace("\n", "\r\n")}\r\n# That's all.\r\n") == parse(sample)
  expect parse("\u{feff}end").units.is_empty()
}

test "a file that's cut short at any byte is half written" {
  for size in 0..sample.size { expect parse(sample.bytes[..size]) fails :half_written }
}

test "a file with a gap that hasn't been filled yet is refused" {
  for start in 0..sample.size {
    for end in start + 1..=sample.size {
      var contents = copy sample.bytes
      for at in start..end { contents[at] = 0 }
      expect parse(contents) fails _
    }
  }
}

test "a mistake is reported with its line" {
  expected_line = "expected 'unit CODE TITLE', 'requires CODE...' or 'end'"
  bad_code = "a unit's code can only have ASCII letters, digits, '-', '_' and '.'"
  expect mistake_in("unit A\nend") == "line 1: {expected_line}"
  expect mistake_in("unit A a\nrequires\nend") == "line 2: {expected_line}"
  expect mistake_in("unit A a\nneeds B\nend") == "line 2: {expected_line}"
  expect mistake_in("unit A: a\nend") == "line 1: {bad_code}"
  expect mistake_in("unit A a\nrequires B, C\nend") == "line 2: {bad_code}"
  expect mistake_in("unit A a\nrequires B or C,\nend") == "line 2: {bad_code}"
  expect mistake_in("requires B or\nend") == "line 1: 'requires' has to follow a unit"
  expect mistake_in("requires B\nend") == "line 1: 'requires' has to follow a unit"
  expect mistake_in("unit A a\nunit A b\nend") == "line 2: A is described twice"
  expect mistake_in("end\nunit A a\nend") == "line 2: only comments may follow 'end'"
}

test "'or' can't be a unit's code, though a title can have it" {
  expect mistake_in("unit D Design\nunit or Operations Research\nend")
    == "line 2: 'or' can't be a unit's code"
  expect parse("unit OR Sink or Swim\nend").units["OR"].title == "Sink or Swim"
}

test "choices keep their order, and each option counts once" {
  text = """
    unit A a
      requires C or B or C
      requires D
      requires B or	B
      requires C or B
      requires E or E or E
      requires D OR B
    end
    """
  expect parse(text).units["A"].requirements
    == Requirements { prerequisites: ["D", "B", "E", "OR"], choices: [["C", "B"], ["C", "B"]] }
}

test "a line with 'or' has to be a choice, and that comes before a bad code" {
  words = each(
    "or",
    "B or",
    "or B",
    "A B or C",
    "A or B C",
    "A or or",
    "or or or",
    "A or or or B",
    "A or B C D",
    "A or B or",
    "A, C or D",
  )
  expect mistake_in("unit A a\nrequires {words}\nend")
    == "line 2: expected 'requires CODE or CODE...'"
}

test "a mistake quotes only the start of a long code" {
  code = "x".repeat(40)
  expect mistake_in("unit {code} a\nunit {code} b\nend") == "line 2: {code} is described twice"
  expect mistake_in("unit {code}y a\nunit {code}y b\nend") == "line 2: {code}... is described twice"
}

// Most of these are also words of the format.
type Word = end | unit | requires | other

fn distinct(words: [Word]) -> List<Text> { Set.of(words.map(word => copy word.name)).keys() }

test "an outline reads back, and no shorter part of it does" (
  units: List<(Word, List<Word>, List<List<Word>>)>,
) {
  var outline = Outline { units: Map() }
  for (code, prerequisites, choices) in units {
    outline.units[code.name] = Unit {
      title: code.name,
      requirements: Requirements {
        prerequisites: distinct(prerequisites),
        choices: choices.map(words => distinct(words)).filter(options => options.size > 1),
      },
    }
  }

  text = outline.format()
  expect parse(text) == outline
  for size in 0..text.size - 1 { expect parse(text.bytes[..size]) fails :half_written }
}

// The saved copies and the registrar's result are both written by `format`.
test "any title that parses is written out in full" (words: Text, repeats: u8) {
  outline = parse("unit A {words.repeat(repeats)}\nend") catch _ { return }
  expect parse(outline.format()).units.into_list() == outline.units.into_list()
}

test "a damaged file is either refused, or an outline that reads back" (position: u16, byte: u8) {
  var contents = copy sample.bytes
  contents[Int(position) % contents.size] = byte
  outline = parse(contents) catch _ { return }
  expect parse(outline.format()) == outline
}
