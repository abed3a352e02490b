test "a note keeps its capitals and punctuation" {
  expect parse("note Baw: Anything round?", none) == :note("baw", "Anything round?")
  expect parse("note baw", none) fails :incomplete_note
  expect parse(`note "baw" "ball"?`, none) == :note("baw", `"ball"?`)
  expect parse("note moo doot", "moo doot") fails :incomplete_note
}

test "any quotes around a note's word do what double quotes do, and its text stays as it was" {
  (open, close) = each((`"`, `"`), ("'", "'"), ("‘", "’"), ("“", "”"))
  request: Str? = each(none, some("gaga"), some("twee tat"))
  for word in ["gaga", "twee tat", "a", "the", "dada's", "dada's hat"] {
    for text in ["it's brown", "it’s brown", "'ball' or “moon”", "the dogs' bowl", "? maybe"] {
      for lead in ["note", "note the", "Note The"] {
        for mark in ["", ":", ","] {
          line = "{lead} {open}{word}{close}{mark} {text}"
          expect (line, parse(line, request)) == (line, :note(word, text))
        }
      }
    }
  }
}

test "only one the is skipped, and a mark after her word begins the text" {
  expect parse("note the the end", none) == :note("the", "end")
  expect parse("note the twee tat soft", "twee tat") == :note("twee tat", "soft")
  expect parse("note gaga ? maybe", "gaga") == :note("gaga", "? maybe")
  expect parse(each("note the", "note the twee tat"), "twee tat") fails :incomplete_note
}
