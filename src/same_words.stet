// When two notes count as the same words.
import unicode

// Two texts have the same key if they differ only in capitals, spacing, invisible characters, or
// the full stops and exclamation marks at their ends.
pub fn key(text: Str) -> Text {
  // These go first, since one may be inside a run of spaces, or between a letter and its accent.
  visible = unicode.split_where(text, is_invisible).join("")
  spaced = unicode.words(visible).join(" ")
  (words, _) = unicode.split_suffix_where(spaced, char => char is '.' | '!' | ' ')
  unicode.name_key(words)
}

fn is_invisible(char: Char) -> Bool {
  char is '\u{ad}' | '\u{200b}'..='\u{200f}' | '\u{2060}' | '\u{feff}'
}
