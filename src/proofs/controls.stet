// Why a title that's made from the words of a line has no control character.

// These are the code points of Unicode's category Cc.
spec fn is_control(point: Int) -> Bool { point < 0x20 or 0x7f <= point <= 0x9f }

pub spec fn has_no_control(text: [u8]) -> Bool {
  is_utf8(text) and every point in utf8_chars(text) { not is_control(point) }
}

pub spec fn has_no_control_but_tabs(text: [u8]) -> Bool {
  is_utf8(text) and every point in utf8_chars(text) { point == '\t' or not is_control(point) }
}

pub proof fn words_have_no_control(line: [u8]) {
  require has_no_control_but_tabs(line)
  decreases line.size
  claim every word in line.word_list() { has_no_control(word) }

  start = line.word_start(0)
  if start < line.size {
    end = line.word_end(start + 1)
    utf8_chars_cut(line, end)
    utf8_chars_cut(line[..end], start)
    decoding_keeps_ascii(line[start..end], '\t')
    words_have_no_control(line[end..])
  }
}

pub proof fn joining_adds_no_control(words: [List<u8>]) {
  require every word in words { has_no_control(word) }
  claim has_no_control(words.join(" "))

  if words.size > 1 { joining_adds_no_control(words[..words.size - 1]) }
}

proof fn decoding_keeps_ascii(text: [u8], byte: u8) {
  require is_utf8(text), byte < 0x80
  decreases text.size
  claim text.has(byte) == utf8_chars(text).has(byte)

  if text.size > 0 { decoding_keeps_ascii(text[utf8_width(text[0])..], byte) }
}
