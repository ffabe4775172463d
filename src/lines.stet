// What the catalog and the outline files have in common: lines, comments and unit codes.
import ./proofs/controls

// A line that says something, without the spaces around it. Lines are numbered from 1.
pub type Line { pub readonly number: Int, pub readonly text: Text }
  claim controls.has_no_control_but_tabs(@text)

// What's wrong with a file, in words for the person who wrote it.
pub data Mistake { line_number: Int, message: Text }

pub fn Line.mistake(self, message: Str) -> Mistake { Mistake { line_number: @number, message } }

pub fn not_utf8(line_number: Int) -> Mistake { Mistake { line_number, message: "not UTF-8" } }

pub fn Mistake.describe(self) -> Text { "line {@line_number}: {@message}" }

const byte_order_mark: [u8] = [0xef, 0xbb, 0xbf]

pub fn without_byte_order_mark(contents: [u8]) -> [u8] {
  contents.strip_prefix(byte_order_mark) else contents
}

pub fn has_utf16_mark(contents: [u8]) -> Bool {
  contents.starts_with([0xff, 0xfe]) or contents.starts_with([0xfe, 0xff])
}

pub spec fn raw_lines(contents: [u8]) -> List<List<u8>> {
  (contents.strip_prefix([0xef, 0xbb, 0xbf]) else contents).parts('\n')
}

// A Line, as proofs see it.
pub spec data Statement { number: Int, text: List<u8> }

// The lines that are neither blank nor comments.
pub spec fn statements(raw: [List<u8>]) -> List<Statement> {
  last = raw.last() else return []
  earlier = statements(raw[..raw.size - 1])
  text = last.trim()
  if text.size == 0 or text[0] == '#' { return earlier }
  earlier + [Statement { number: raw.size, text }]
}

pub spec fn agree(lines: [Line], said: [Statement]) -> Bool {
  lines.size == said.size and every i, line in lines {
    line.number == said[i].number and line.text.bytes == said[i].text
  }
}

// Returns the lines that are neither blank nor comments.
pub fn split(contents: [u8]) -> List<Line> {
  claim if succeeds { agree(result, statements(raw_lines(contents))) }
  claim if contents.has(0) { fails }

  spec raw = raw_lines(contents)
  var lines = List<Line>(), number = 0
  for bytes in without_byte_order_mark(contents).split('\n') {
    invariant 0 <= number <= raw.size and _rest.remaining() == raw[number..]
    invariant agree(lines, statements(raw[..number]))
    invariant every i in 0..number { not raw[i].has(0) }

    number += 1
    text = bytes.trim().utf8() else fail not_utf8(number)

    // Comments are checked too. A part of a file that hasn't been written yet can read as zeros,
    // and a comment that ran into those would hide the lines that belong there.
    proof trim_keeps_zero(bytes)
    if has_control(text) {
      fail Mistake { line_number: number, message: "has a control character" }
    }

    if not text.is_empty() and not text.starts_with("#") { lines.push(Line { number, text }) }
  }

  proof zero_is_in_a_line(without_byte_order_mark(contents))
  lines
}

proof fn trim_keeps_zero(line: [u8]) {
  claim if line.has(0) { line.trim().has(0) }
}

proof fn zero_is_in_a_line(text: [u8]) {
  decreases text.size
  claim if text.has(0) {
    any line in text.parts('\n') { line.has(0) }
  }

  end = text.find_or_end('\n')
  if end < text.size { zero_is_in_a_line(text[end + 1..]) }
}

// A tab doesn't count, since it only separates words.
fn has_control(text: Str) -> Bool {
  claim result == not controls.has_no_control_but_tabs(text)
  claim if text.bytes.has(0) { result }

  for char in text.chars {
    if char != '\t' and char is '\u{0}'..='\u{1f}' | '\u{7f}'..='\u{9f}' { return true }
  }

  false
}

// Fails unless `word`, which is on this line, can be a unit's code.
pub fn Line.check_code(self, word: Str) {
  if word == "or" { fail @mistake("'or' can't be a unit's code") }
  if not word.bytes.all(byte => byte.is_letter() or byte.is_digit() or byte is '-' | '_' | '.') {
    fail @mistake("a unit's code can only have ASCII letters, digits, '-', '_' and '.'")
  }
}

test "blank lines and comments are left out, but counted" {
  expect split("\u{feff}# Spring\r\n\r\n  a\tb \r\nc")
    == [Line { number: 3, text: "a\tb" }, Line { number: 4, text: "c" }]
}

test "a file has to be text, even in its comments" {
  expect split(['a', '\n', 0xc3]) fails Mistake { line_number: 2, message: "not UTF-8" }
  expect split(['#', 0, 0]) fails Mistake { line_number: 1, message: "has a control character" }
}

test "every control character is refused wherever it is on a line, and no other character is" {
  (start, rest) = each(("", "a"), ("a", "a"), ("a", ""), ("#", "a"), ("#", ""))
  is_at_an_end = start.is_empty() or rest.is_empty()
  for point in 0..=0x10ffff {
    char = Char.of(u32(point)) else continue
    is_white_space = char is '\t' | '\n' or (is_at_an_end and char is '\r' | '\u{c}')
    contents = "first\n{start}{char}{rest}"
    if point is 0..=0x1f | 0x7f..=0x9f and not is_white_space {
      expect split(contents) fails Mistake { line_number: 2, message: "has a control character" }
    } else {
      _ = split(contents)
    }
  }
}
