// Which words count as the same. The proofs take `words_key` as it is, so these compare it with the
// model.
import ./model { are_same_words }

fn key_of(text: Str) -> Text? {
  var db = State {}
  db.wordings.put("note", Private("author", Wording { text }))
  words_key(db, "note")
}

fn agrees_with_model(one: Str, other: Str) -> Bool {
  (key_of(one) == key_of(other)) == are_same_words(one, other)
}

// The last three of these are accents that are typed apart from their letters.
const pieces: [Str] = [
  "o",
  "O",
  "ö",
  "i",
  "I",
  "ı",
  "İ",
  "5",
  ".",
  "!",
  "?",
  "…",
  " ",
  "\n",
  "\u{a0}",
  "\u{ad}",
  "\u{200b}",
  "\u{feff}",
  "\u{307}",
  "\u{308}",
  "\u{323}",
]

type Piece = Int where 0 <= it < 21
type Typing = List<Piece> where it.size <= 4

fn typed(typing: Typing) -> Text { typing.map(piece => Text(pieces[piece])).join("") }

test "two notes are the same exactly when the model says so, wherever they differ" (
  start: Typing,
  middles: List<Typing>,
  end: Typing,
) {
  texts = middles.map(middle => typed(start) + typed(middle) + typed(end))
  notes = texts.filter(text => not text.is_blank())
  for one in notes {
    for other in notes { expect agrees_with_model(one, other) }
  }
}

// Drawn texts seldom differ in just one letter.
test "any two pieces are the same as one exactly when the model says so" {
  for first in pieces {
    for second in pieces {
      for other in pieces { expect agrees_with_model("a{first}{second}", "a{other}") }
    }
  }
}

// Every kind of white space and every listed invisible is below U+10000.
test "each character counts or doesn't as the model says, wherever it is" {
  set_time_limit(2m)
  for code in 0..0x10000 {
    char = Char.of(code) else continue
    for text in ["{char}a b", "a{char} b", "a{char}b", "a b{char}"] {
      expect agrees_with_model(text, "a b")
    }
  }
}
