// Turns a table's bytes into text, and a line of it into words.
import ./table_messages { invalid }

// Returns a table's text, or names its first line that isn't UTF-8.
pub fn decode(contents: [u8]) -> Str {
  claim if contents.utf8() is some(text) { succeeds and result == text } else { fails }

  if contents.utf8() is some(text) { return text }
  at = contents.find_invalid_utf8() else panic("what isn't UTF-8 has an invalid byte")
  line = contents[..at].count(byte => byte == '\n') + 1
  fail invalid("line {line}: it isn't UTF-8 text")
}

// The words of a line, before any comment.
pub fn words_of(line: Str) -> List<Str> {
  claim result == line.bytes.cut('#').0.word_list()

  line.cut('#').0.words().list()
}

// Whether a line's comment runs on past something that an editor may show as the end of a line.
pub fn hides_a_line(line: Str) -> Bool {
  comment = line.cut('#').1 else return false
  comment.trim_end().chars
    .any(c => c is '\r' | '\x0b' | '\x0c' | '\u{85}' | '\u{2028}' | '\u{2029}')
}
