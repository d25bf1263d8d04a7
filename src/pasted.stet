// Splits pasted text into lines and poems.
import unicode

// Returns every line, even a blank one, without the spaces at its ends.
pub fn lines(paste: Str) -> List<Text> {
  unicode.split_where(paste.replace("\r\n", "\n"), is_line_break)
    .map(line => Text(unicode.trim(line)))
}

// Returns true if a line begins with From and a space, even if nothing comes after that.
pub fn has_from_line(paste: Str) -> Bool {
  unicode.split_where(paste, is_line_break).any(line => {
    (_, text) = unicode.split_prefix_where(line, char => char.is_space())
    rest = text.strip_prefix("From") else return false
    rest.bytes.decode_char(0) is some((char, _)) and char.is_space()
  })
}

fn is_line_break(char: Char) -> Bool {
  char is '\n' | '\r' | '\x0b' | '\x0c' | '\u{85}' | '\u{2028}' | '\u{2029}'
}

pub fn lines_of_text(paste: Str) -> List<Text> { lines(paste).filter(line => not line.is_empty()) }

// Blank lines separate the poems.
pub fn poems(paste: Str) -> List<Text> {
  lines(paste)
    .split_where(line => line.is_empty())
    .filter(verse => not verse.is_empty())
    .map(verse => verse.join(" / "))
}
