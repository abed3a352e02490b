fn respell(notation: Str) -> Text { spell(parse(notation) else panic("bad notation")) }

test "a word is read into syllables, with one of them stressed" {
  expect parse("spuh-'ge-teez") == [
    Syllable { onset: [:s, :p], vowel: :uh },
    Syllable { onset: [:g], vowel: :e, is_stressed: true },
    Syllable { onset: [:t], vowel: :ee, coda: [:z] },
  ]
  expect parse("shorts")
    == [Syllable { onset: [:sh], vowel: :ore, coda: [:t, :s], is_stressed: true }]
}

test "bad notation is refused" {
  expect parse(each("", "brr", "cat", "ba--na", "baia", "éa", "aé")) is none
}

test "sounds are spelled as English would spell them" {
  (notation, spelling) = each(
    ("ga-guh", "gaga"),
    ("wa-bit", "wabbit"),
    ("guk", "guck"),
    ("du", "duh"),
    ("tayt", "tate"),
    ("doos", "dooce"),
    ("blang-kee", "blankie"),
    ("bu-buhl", "bubble"),
    ("bawl", "ball"),
    ("buh-'woon", "bawoon"),
  )
  expect respell(notation) == spelling
}

test "whatever the notation, it's read or refused, and only ASCII is read" (notation: Text) {
  expect parse(notation) is none or notation.is_ascii()
}
