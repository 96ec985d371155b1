// Which words count as the same.
import server/private_rows { Private }
import ./model { are_same_words }
import ./note_words
import ./rows { Wording }
import ./state { State }

// ## Against the model

// The proofs take `note_words.key` as it is, so these tests go through that.
fn key_of(text: Str) -> Text? {
  var db = State {}
  db.wordings.put("note", Private("author", Wording { text }))
  note_words.key(db, "note")
}

fn agrees_with_model(one: Str, other: Str) -> Bool {
  (key_of(one) == key_of(other)) == are_same_words(one, other)
}

// The last three of these are accents that are typed apart from their letters.
const pieces: [Str] = [
  "o",
  "O",
  "ö",
  "i",
  "I",
  "ı",
  "İ",
  "5",
  ".",
  "!",
  "?",
  "…",
  " ",
  "\n",
  "\u{a0}",
  "\u{ad}",
  "\u{200b}",
  "\u{feff}",
  "\u{307}",
  "\u{308}",
  "\u{323}",
]

type Piece = Int where 0 <= it < pieces.size
type Typing = List<Piece> where it.size <= 4

fn typed(typing: Typing) -> Text { typing.map(piece => Text(pieces[piece])).join("") }

test "two notes are the same exactly when the model says so, wherever they differ" (
  start: Typing,
  middles: List<Typing>,
  end: Typing,
) {
  texts = middles.map(middle => typed(start) + typed(middle) + typed(end))
  notes = texts.filter(text => not text.is_blank())
  for one in notes {
    for other in notes { expect agrees_with_model(one, other) }
  }
}

// Drawn texts seldom differ in just one letter.
test "any two pieces are the same as one exactly when the model says so" {
  for first in pieces {
    for second in pieces {
      for other in pieces { expect agrees_with_model("a{first}{second}", "a{other}") }
    }
  }
}

// Every kind of white space and every listed invisible is below U+10000.
test "each character counts or doesn't as the model says, wherever it is" {
  set_time_limit(2m)
  for code in 0..0x10000 {
    char = Char.of(code) else continue
    for text in ["{char}a b", "a{char} b", "a{char}b", "a b{char}"] {
      expect agrees_with_model(text, "a b")
    }
  }
}

// ## In other capitals

// An overruled note mustn't return in other capitals. These change a note's capitals as a keyboard
// would, and don't ask the model, which folds them by the same library as the server.

// A note doesn't say what language it's in, and Turkish pairs i with İ, and ı with I.
fn in_other_capitals(text: Str) -> List<Text> {
  [
    unicode.upper(text),
    unicode.lower(text),
    unicode.upper(text.replace("i", "İ")),
    unicode.lower(text.replace("I", "ı").replace("İ", "i")),
  ]
}

fn expect_one_key(text: Str) {
  for retyped in in_other_capitals(text) {
    for form in [retyped, unicode.nfc(retyped), unicode.nfd(retyped)] {
      expect (form, key(form)) == (form, key(text))
    }
  }
}

test "every letter of every alphabet is the same in other capitals" {
  set_time_limit(2m)
  for code in 0..0x110000 {
    char = Char.of(code) else continue
    if unicode.is_upper(char) or unicode.is_lower(char) or unicode.lower_char(char) != char {
      expect_one_key("{char}")
      expect_one_key(unicode.nfd("{char}"))
    }
  }
}

// The last four are typed apart from their letters: a dot above, an acute, and two that go below.
const letters: [Str] = [
  "i",
  "I",
  "ı",
  "İ",
  "í",
  "Ị",
  "ż",
  "Z",
  "ß",
  "Σ",
  "ﬁ",
  " ",
  "\u{307}",
  "\u{301}",
  "\u{323}",
  "\u{328}",
]

type Letter = Int where 0 <= it < letters.size

test "words are the same in other capitals, whatever accents they have" (typing: List<Letter>) {
  expect_one_key(typing.map(letter => Text(letters[letter])).join(""))
}

test "every accent counts, but for a dot on an i" {
  for letter in ["i", "ı", "İ", "j", "Z", "iz", "i "] {
    for code in 0x300..0x370 {
      accent = Char.of(code) else panic("these are all characters")
      is_dot_on_i = accent == '\u{307}' and letter is "i" | "ı" | "İ"
      expect (key("{letter}{accent}a") == key("{letter}a")) == is_dot_on_i
    }
  }
}
