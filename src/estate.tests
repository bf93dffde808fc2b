// Tries which spellings are one name.
import random
import unicode

// The characters in each of these count as one.
const kinds: List<Text> = [
  "Iiıİ",
  "'\u{2018}\u{2019}\u{2bc}",
  "Nn",
  "Şş",
  "Ss",
  "`",
  "\u{2032}",
  "l",
]

// Nothing, an acute, a dot below, and both.
const accents: List<Text> = ["", "\u{301}", "\u{323}", "\u{323}\u{301}"]

data Letter { kind: Size, accent: Size }

fn some_letters(edit rng: random.Rng) -> List<Letter> {
  List.filled_by(1 + rng.below(4), _ => Letter {
    kind: rng.below(kinds.size),
    accent: rng.below(accents.size),
  })
}

fn spelled(edit rng: random.Rng, letters: [Letter]) -> Text {
  var made = ""
  for letter in letters {
    chars = kinds[letter.kind].char_list()
    made.push_char(chars[rng.below(chars.size)])
    made += accents[letter.accent]
  }

  [made, unicode.nfc(made), unicode.nfd(made), unicode.lower(made)][rng.below(4)]
}

test "two spellings are one name just if they have the same letters and accents" (seed: u64) {
  var rng = random.new(seed)
  letters = some_letters(edit rng)
  key = name_key(spelled(edit rng, letters))
  expect name_key(spelled(edit rng, letters)) == key

  var other = copy letters
  other[rng.below(other.size)] = some_letters(edit rng)[0]
  expect (name_key(spelled(edit rng, other)) == key) == (other == letters)
}

test "every letter matches its capital" {
  for code in 0..0x2_0000 {
    c = Char.of(u32(code)) else continue
    if unicode.is_lower(c) { expect name_key(unicode.upper("{c}")) == name_key("{c}") }
  }
}

test "a dot above counts on any letter but an i" {
  expect name_key("Żak") != name_key("Zak") and name_key("Kiż") != name_key("Kiz")
}
