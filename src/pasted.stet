// Splits pasted text into lines and poems.
import unicode

// Returns every line, even a blank one, without the spaces at its ends.
pub fn lines(paste: Str) -> List<Text> {
  raw_lines(paste.replace("\r\n", "\n")).map(line => Text(unicode.trim(line)))
}

// Splits at every line break and keeps the spaces. So there's an empty line within each CR LF.
pub fn raw_lines(paste: Str) -> List<Str> { unicode.split_where(paste, is_line_break) }

fn is_line_break(char: Char) -> Bool {
  char is '\n' | '\r' | '\x0b' | '\x0c' | '\u{85}' | '\u{2028}' | '\u{2029}'
}

pub fn lines_of_text(paste: Str) -> List<Text> { lines(paste).filter(line => not line.is_empty()) }

// Blank lines separate the poems.
pub fn poems(paste: Str) -> List<Text> {
  lines(paste)
    .split_where(line => line.is_empty())
    .filter(verse => not verse.is_empty())
    .map(verse => verse.join(" / "))
}
