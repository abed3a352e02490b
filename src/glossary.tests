fn sample() -> Glossary {
  var glossary = Glossary()
  for (thing, form, age_in_months) in [
    (Thing.cracker, "gaga", 24),
    (Thing.cracker, "gaga", 24),
    (Thing.candy, "gaga", 24),
    (Thing.cracker, "gaga", 25),
    (Thing.moon, "baw", 25),
    (Thing.cracker, "kacker", 27),
  ] {
    glossary.record(Entry { thing, form, age_in_months })
  }

  glossary.record(Entry { thing: :moon, form: "moo", age_in_months: 25, is_copy: true })
  glossary.add_note(Note { word: "baw", text: "anything round?", age_in_months: 25 })
  glossary
}

test "the glossary shows how each word has changed shape" {
  expect sample().whole() == [
    "  candy: gaga (24)",
    "  cracker: gaga (24-25) -> kacker (27)",
    "  moon: baw (25); copying you, moo (25)",
    "  Your note on baw (25): anything round?",
  ]
}

fn Glossary.page_on(self, word: Str) -> List<Text> { @look_up(Lookup { word, old_spelling: word }) }

test "a word can be looked up in her language or in yours, with its notes" {
  whole = sample().whole()
  expect sample().page_on("gaga") == whole[..2]
  expect sample().page_on(each("moon", "baw")) == whole[2..]
  expect sample().page_on("zebra") == []
}

test "a word is outdated once she would say it another way" {
  expect sample().outdated(Speech { habits: [:simplifying] }) == [:moon, :candy]
}

test "a shape that lasts for several trips shows the first and the last" {
  var glossary = Glossary()
  for age_in_months in [24, 25, 27, 28] {
    glossary.record(Entry { thing: :dog, form: "gog", age_in_months })
  }

  expect glossary.whole() == ["  dog: gog (24-28)"]
}
