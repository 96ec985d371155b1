// An overruled note mustn't return in other capitals. These change a note's capitals as a keyboard
// would, and don't ask the model, which folds them by the same library as the server.

// A note doesn't say what language it's in, and Turkish pairs i with İ, and ı with I.
fn in_other_capitals(text: Str) -> List<Text> {
  [
    unicode.upper(text),
    unicode.lower(text),
    unicode.upper(text.replace("i", "İ")),
    unicode.lower(text.replace("I", "ı").replace("İ", "i")),
  ]
}

fn expect_one_key(text: Str) {
  for retyped in in_other_capitals(text) {
    for form in [retyped, unicode.nfc(retyped), unicode.nfd(retyped)] {
      expect (form, key(form)) == (form, key(text))
    }
  }
}

test "every letter of every alphabet is the same in other capitals" {
  set_time_limit(2m)
  for code in 0..0x110000 {
    char = Char.of(code) else continue
    if unicode.is_upper(char) or unicode.is_lower(char) or unicode.lower_char(char) != char {
      expect_one_key("{char}")
      expect_one_key(unicode.nfd("{char}"))
    }
  }
}

// The last four are typed apart from their letters: a dot above, an acute, and two that go below.
const letters: [Str] = [
  "i",
  "I",
  "ı",
  "İ",
  "í",
  "Ị",
  "ż",
  "Z",
  "ß",
  "Σ",
  "ﬁ",
  " ",
  "\u{307}",
  "\u{301}",
  "\u{323}",
  "\u{328}",
]

type Letter = Int where 0 <= it < 16

test "words are the same in other capitals, whatever accents they have" (typing: List<Letter>) {
  expect_one_key(typing.map(letter => Text(letters[letter])).join(""))
}

test "every accent counts, but for a dot on an i" {
  for letter in ["i", "ı", "İ", "j", "Z", "iz", "i "] {
    for code in 0x300..0x370 {
      accent = Char.of(code) else panic("these are all characters")
      is_dot_on_i = accent == '\u{307}' and letter is "i" | "ı" | "İ"
      expect (key("{letter}{accent}a") == key("{letter}a")) == is_dot_on_i
    }
  }
}
