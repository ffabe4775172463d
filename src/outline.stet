// A department's outline file:
//
//     unit MATH201 Linear Algebra
//       requires MATH101 CS101
//       requires STAT101 or ECON101
//     end
//
// The last line is how a whole file is told from one that's still being written.
part proofs/outline

import ./lines { Line, Mistake, Statement, raw_lines, statements }
import ./proofs/controls
import ./requirements { Requirements }

pub type Unit { pub readonly title: Text, pub requirements: Requirements }
  claim controls.has_no_control(@title)

pub data Outline {
  // The units by their codes, in the file's order.
  units: Map<Text, Unit>,
}

pub type Flaw = half_written | invalid(Mistake)

// Whether the last thing said is `end`, and no earlier line could be cut short to say that.
spec fn is_whole(said: [Statement]) -> Bool {
  said.size > 0
    and said[said.size - 1].text == "end".bytes
    and every i in 0..said.size - 1 { not said[i].text.starts_with("end") }
}

spec fn is_marked_utf16(contents: [u8]) -> Bool {
  contents.size >= 2 and (contents[0], contents[1]) is (0xff, 0xfe) | (0xfe, 0xff)
}

pub fn parse(contents: [u8]) -> Outline {
  claim if succeeds { is_whole(statements(raw_lines(contents))) }

  // A file that says it's in UTF-16 needs saving again, and no amount of finishing would mend it.
  claim if is_marked_utf16(contents) {
    fails :invalid(mistake) and mistake.line_number == 1 and mistake.message == "not UTF-8"
  } else {
    (fails :half_written) == every line in raw_lines(contents) { line.trim() != "end".bytes }
  }

  // A gap that hasn't been written yet reads as zeros.
  claim if contents.has(0) { fails }

  // No `end` line would be found in UTF-16, even in a finished file.
  if lines.has_utf16_mark(contents) { fail Flaw.invalid(lines.not_utf8(1)) }

  // This comes before the other mistakes, because a file that's cut short may stop inside a word or
  // a character, and that's no mistake of its author's.
  if not has_end_line(contents) { fail Flaw.half_written }
  proof end_is_said(raw_lines(contents))
  parse_lines(lines.split(contents)) catch mistake { fail Flaw.invalid(mistake) }
}

// Wherever a valid file is cut short, what's left is either refused or the very same outline.
pub proof fn cut_file_is_never_misread(whole: [u8], written: [u8]) {
  require written.is_prefix_of(whole)
  claim if parse(whole) returns meant and parse(written) returns found { identical(found, meant) }

  if parse(whole) returns _ and parse(written) returns _ {
    whole_prefix_says_the_same(whole, written)

    // The outline is made from these lines alone.
    prove identical(lines.split(written), lines.split(whole))
  }
}

// If the cut loses anything that a valid file says, which ends with `end`, it's called half
// written.
pub proof fn cut_file_is_half_written(whole: [u8], written: [u8]) {
  require written.is_prefix_of(whole)
  require statements(raw_lines(written)) != statements(raw_lines(whole))
  claim if parse(whole) returns _ { parse(written) fails :half_written }

  if parse(whole) returns _ and any line in raw_lines(written) { line.trim() == "end".bytes } {
    end_is_said(raw_lines(written))
    whole_prefix_says_the_same(whole, written)
  }
}

fn has_end_line(contents: [u8]) -> Bool {
  claim result == any line in raw_lines(contents) { line.trim() == "end".bytes }

  lines.without_byte_order_mark(contents).split('\n').any(line => line.trim() == "end".bytes)
}

fn parse_lines(all_lines: [Line]) -> Outline {
  claim if succeeds {
    every i in 0..all_lines.size - 1 { not all_lines[i].text.bytes.starts_with("end") }
  }

  var units = Map<Text, Unit>(), has_ended = false
  for at, line in all_lines {
    invariant every i in 0..at {
      if all_lines[i].text.bytes.starts_with("end") { has_ended and i == at - 1 }
    }

    if has_ended { fail line.mistake("only comments may follow 'end'") }
    words = line.text.words().list()
    match words {
      ["unit", code, _, ..] => {
        line.check_code(code)
        if units.has(code) { fail line.mistake("{quote(code)} is described twice") }
        proof controls.words_have_no_control(line.text)
        proof controls.joining_adds_no_control(words[2..])
        units[code] = Unit { title: words[2..].join(" "), requirements: Requirements {} }
      }
      ["requires", _, ..] => {
        if units.is_empty() { fail line.mistake("'requires' has to follow a unit") }
        add_requirement(edit units.value_at(units.size - 1).requirements, line, words[1..])
      }
      ["end"] => has_ended = true
      else => fail line.mistake("expected 'unit CODE TITLE', 'requires CODE...' or 'end'")
    }
  }

  // Naming a prerequisite twice is the same as naming it once.
  for _, edit unit in units {
    unit.requirements.prerequisites = Set.of(unit.requirements.prerequisites).keys()
  }

  Outline { units }
}

// Adds what a `requires` line says, given its words after the first.
fn add_requirement(edit needs: Requirements, line: Line, words: [Str]) {
  if words.has("or") {
    options = parse_choice(line, words)
    if options.size == 1 {
      needs.prerequisites.append(options)
    } else {
      needs.choices.push(options)
    }
  } else {
    for code in words {
      line.check_code(code)
      needs.prerequisites.push(code)
    }
  }
}

// Returns the options of `B or C or D`, each once.
fn parse_choice(line: Line, words: [Str]) -> List<Text> {
  if not is_choice(words) { fail line.mistake("expected 'requires CODE or CODE...'") }
  var options = Set<Text>()
  for at in 0..words.size by 2 {
    line.check_code(words[at])
    options.add(words[at])
  }

  options.into_list()
}

// Whether there's an `or` between each pair of other words, and nowhere else.
fn is_choice(words: [Str]) -> Bool {
  for at, word in words {
    if (word == "or") != (at % 2 == 1) { return false }
  }

  words.size % 2 == 1
}

const longest_quote = 40

// The report repeats a file's mistake for each of its units, so a mistake can't quote much.
fn quote(code: Str) -> Text {
  if code.size <= longest_quote { code } else { "{code.first_bytes(longest_quote)}..." }
}

// Returns the contents of a file that has this outline.
pub fn Outline.format(self) -> Text {
  var text = ""
  for code, unit in @units {
    text.add("unit {code} {unit.title}\n")
    prerequisites = unit.requirements.prerequisites
    if not prerequisites.is_empty() { text.add("  requires {prerequisites.join(" ")}\n") }
    for choice in unit.requirements.choices { text.add("  requires {choice.join(" or ")}\n") }
  }

  text + "end\n"
}
