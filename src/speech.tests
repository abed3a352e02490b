test "a stretched word covers everything with its feature, and is mispronounced too" {
  speech = Speech { habits: [:no_endings], stretches: [:ball] }
  expect speech.name_for(each(:ball, :orange, :moon, :plate)) == "baw"
  expect speech.name_for(:spoon) == "spoo"
}

test "the first stretch that fits wins, but a stretched word keeps its own thing" {
  speech = Speech { stretches: [:ball, :cookie] }
  expect speech.name_for(:donut) == "ball"
  expect speech.name_for(:honey) == "cookie"
  expect speech.name_for(:cookie) == "cookie"
}

test "a stretched word's own thing has the feature" {
  stretch = each(Stretch.all)
  expect stretch.word.has(stretch.feature)
}

test "with no habits she says every word properly" {
  thing = each(Thing.all)
  expect Speech {}.name_for(thing) == thing.name
}

test "a word is explained step by step, without the habits that don't touch it" {
  speech = Speech { habits: [:voicing, :lisping, :no_endings], stretches: [:cat] }
  expect speech.explain(:pillow) == [
    Step { form: "cat", reason: "uses this word for everything soft" },
    Step { form: "ka", reason: "drops the ends of syllables" },
    Step { form: "ga", reason: "turns p, t and k into b, d and g before a vowel" },
  ]
}

test "an explanation ends with what she really says" (speech: Speech, thing: Thing) {
  expect (speech.explain(thing).last()?.form else thing.name) == speech.name_for(thing)
}

test "a habit that would make a word offensive leaves it alone" {
  expect Speech { habits: [:harmony] }.name_for(:rocket) == "rocket"
  expect Speech { habits: [:harmony, :fronting] }.name_for(:rocket) == "rottat"
  expect Speech { habits: [:simplifying] }.name_for(:spoon) == "spoon"
  expect Speech { habits: [:diminutive, :simplifying] }.name_for(:spoon) == "spoonie"
}

test "a made-up name beats a stretched word, and each of its words comes out as it does alone" {
  speech = Speech { habits: [:stopping], stretches: [:popsicle], nicknamed: [:milk] }
  expect speech.name_for(:milk) == "moo {speech.pronounce("juice")}"
  expect speech.explain(:milk).map(step => step.form) == ["moo juice", "moo doot"]
}

test "every made-up name is two words that she can say" {
  thing = each(Thing.all.filter(thing => nicknames.for_thing(thing) is not none))
  expect Speech { habits: Habit.all, nicknamed: [thing] }.name_for(thing).words().count() == 2
}
