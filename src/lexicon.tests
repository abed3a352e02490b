test "a new trip has the words that her speech gives" (speech: Speech, thing: Thing) {
  term = Lexicon(speech).term(thing)
  expect term.meant == speech.word_for(thing)
  expect term.name == speech.name_for(thing)
  expect term.steps == speech.explain(thing)
  expect term.copied == speech.pronounce(thing.name)
}
