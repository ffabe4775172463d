// Why a half-written file can't pass for a whole one, or for an invalid one.
part of outline

spec fn says_end(said: [Statement]) -> Bool {
  any statement in said { statement.text == "end".bytes }
}

proof fn end_is_said(raw: [List<u8>]) {
  claim if any line in raw { line.trim() == "end".bytes } { says_end(statements(raw)) }

  if raw.size > 0 { end_is_said(raw[..raw.size - 1]) }
}

proof fn whole_prefix_says_the_same(whole: [u8], written: [u8]) {
  require written.is_prefix_of(whole)
  require is_whole(statements(raw_lines(whole))), says_end(statements(raw_lines(written)))
  claim statements(raw_lines(written)) == statements(raw_lines(whole))

  mark: [u8] = [0xef, 0xbb, 0xbf]
  if whole.starts_with(mark) and written.size < mark.size {
    // A part of a byte-order mark is too short to say `end`.
    parts_one(written, '\n')
  } else {
    prefix_cuts_one_line(
      whole.strip_prefix(mark) else whole,
      written.strip_prefix(mark) else written,
    )
    cut_lines_say_the_same(raw_lines(whole), raw_lines(written))
  }
}

// Whether these are the file's first lines, of which only the last may be unfinished.
spec fn is_cut_from(whole: [List<u8>], written: [List<u8>]) -> Bool {
  last = written.size - 1
  0 <= last < whole.size
    and written[..last] == whole[..last]
    and written[last].is_prefix_of(whole[last])
}

proof fn prefix_cuts_one_line(whole: [u8], written: [u8]) {
  require written.is_prefix_of(whole)
  decreases written.size
  claim is_cut_from(whole.parts('\n'), written.parts('\n'))

  end = written.find_or_end('\n')
  if end < written.size { prefix_cuts_one_line(whole[end + 1..], written[end + 1..]) }
}

// The shorter file's `end` begins a line of the longer one, which can only be its own `end`.
proof fn cut_lines_say_the_same(whole: [List<u8>], written: [List<u8>]) {
  require is_cut_from(whole, written), is_whole(statements(whole)), says_end(statements(written))
  claim statements(written) == statements(whole)

  last = written.size - 1
  statements_only_grow(whole, last + 1)
  if written[last].trim() == "end".bytes { longer_line_keeps_end(whole[last], written[last]) }
}

proof fn statements_only_grow(raw: [List<u8>], count: Int) {
  require 0 <= count <= raw.size
  claim statements(raw[..count]).is_prefix_of(statements(raw))

  if count < raw.size { statements_only_grow(raw[..raw.size - 1], count) }
}

proof fn longer_line_keeps_end(whole: [u8], written: [u8]) {
  require written.is_prefix_of(whole), written.trim() == "end".bytes
  claim whole.trim().starts_with("end")
}
