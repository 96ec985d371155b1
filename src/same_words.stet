// When two notes count as the same words.
import unicode

// Two texts have the same key if they differ only in capitals, the dot of an i, spacing, invisible
// characters, or the full stops and exclamation marks at their ends.
pub fn key(text: Str) -> Text {
  // These go first, since one may be inside a run of spaces, or between a letter and its accent.
  visible = unicode.split_where(text, is_invisible).join("")
  spaced = unicode.words(visible).join(" ")
  (words, _) = unicode.split_suffix_where(spaced, char => char is '.' | '!' | ' ')
  with_one_i(unicode.name_key(words))
}

// Turkish pairs i with İ and ı with I, and a note doesn't say what language it's in, so all four
// are one letter. `name_key` has left I as i, and İ as i with a separate dot, which is U+0307.
fn with_one_i(take folded: Text) -> Text {
  // With a claim to go by, the proofs about copies needn't search inside this.
  claim if not folded.contains("ı") and not folded.contains("\u{307}") { result == folded }

  // Few notes have either, and a new note is compared with every one on its scene.
  if not folded.contains("ı") and not folded.contains("\u{307}") { return folded }

  // Other accents may come between an i and its dot.
  var kept = "", is_on_i = false
  for char in unicode.nfd(folded.replace("ı", "i")).chars {
    if unicode.mark_category(char) is none { is_on_i = char == 'i' }
    if not (is_on_i and char == '\u{307}') { kept.push_char(char) }
  }

  unicode.nfc(kept)
}

fn is_invisible(char: Char) -> Bool {
  char is '\u{ad}' | '\u{200b}'..='\u{200f}' | '\u{2060}' | '\u{feff}'
}
