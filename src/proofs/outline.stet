// Why a half-written file can't pass for a whole one.
part of outline

proof fn end_is_said(raw: [List<u8>]) {
  claim if any line in raw { line.trim() == "end".bytes } {
    any statement in statements(raw) { statement.text == "end".bytes }
  }

  if raw.size > 0 { end_is_said(raw[..raw.size - 1]) }
}

proof fn first_word_keeps_end(text: [u8]) {
  claim if text.starts_with("end") {
    text.word_list().size > 0 and text.word_list()[0].starts_with("end")
  }
}
