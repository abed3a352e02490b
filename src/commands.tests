fn move_for(line: Str) -> Move {
  :play(move) = parse(line, "gaga") else panic("not a move")
  move
}

test "a move can be typed in several natural ways" {
  expect move_for(each("point dog", "Point at the dog.", "p dogs")) == :point(:dog)
  expect move_for(each("offer grapes", "give her a grape", "  o  GRAPES ")) == :offer(:grapes)
  expect move_for(each("ask round", "is it round?", "round?", "a round")) == :ask(:round)
  expect move_for(each("is it on wheels", "does it have wheels?")) == :ask(:wheels)
  expect move_for(each("say teddy", "the teddy bear?", "is it a teddy")) == :say("teddy")
  expect move_for(each("say gaga", "Gaga?", "repeat \"gaga\"")) == :say("gaga")
  expect move_for(each("", "go")) == :go_on
  expect move_for("give up") == :give_up
  expect parse(each("no", "N", "say no"), none) == :play(:say_no)
}

test "a feature can be asked about in the words that the game uses for it" {
  feature = each(Feature.all)
  expect move_for("is it {feature.phrase}?") == :ask(feature)
}

test "a question may have words that don't change what it asks" {
  expect move_for(each("is it something you can wear", "ask her if it's to wear")) == :ask(:wear)
  expect move_for(each("is it the red one?", "is it a red thing", "ask if it is red")) == :ask(:red)
}

test "a feature with a denial, another feature or a thing beside it is never read as a question" {
  feature = each(Feature.all)
  others = ["not", "isn't", "no", "never", "non", "without"].map(word => "{word}")
    + Feature.all.map(other => "{other.name}")
    + Thing.all.map(thing => "{thing.name}")
  for other in others.filter(other => other != feature.name) {
    for phrase in ["{other} {feature.name}", "{feature.name} or {other}"] {
      for line in ["is it {phrase}?", "is it a {phrase}?", "ask {phrase}"] {
        command = parse(line, "gaga") catch _ { Command.help }
        expect (line, command is :play(:ask(_))) == (line, false)
      }
    }
  }

  expect others.size > 100
}

test "every thing can be pointed at, offered and named" {
  thing = each(Thing.all)
  expect move_for("point {thing.name}") == :point(thing)
  expect move_for("offer {thing.name}") == :offer(thing)
  expect move_for(each("say {thing.name}", "{thing.name}?")) == :say(thing.name)
}

test "a plural is read as its name is, in every command that takes a thing" {
  thing = each(Thing.all)
  for name in things.names_of(thing) {
    for lead in ["", "point", "offer", "say", "look", "predict", "suppose", "forget", "is it the"] {
      expected = parse("{lead} {name}", "gaga") catch _ { continue }
      for plural in things.plurals_of(name) { expect parse("{lead} {plural}", "gaga") == expected }
    }
  }
}

test "another spelling of a feature asks the same, in every way of asking" {
  (other, feature) = each(("fly", Feature.flies), ("grey", Feature.gray))
  for lead in ["", "is it", "does it", "ask", "ask if it can", "is it something that"] {
    for word in [feature.name, other] { expect move_for("{lead} {word}?") == :ask(feature) }
  }

  expect parse("is it not {other}?", "gaga") fails :no_such_question
}

test "an article tells the fruit from the color" {
  expect move_for("is it orange?") == :ask(:orange)
  expect move_for("is it an orange?") == :say("orange")
}

test "her word is repeated as it stands, even if it looks like something else" {
  word = each("go", "no", "a", "the", "dogs", "grape")
  expect parse(each(word, "say {word}"), word) == :play(:say(word))
}

test "a mistake says what was wrong" {
  expect parse("dance", none) fails :unknown_command
  expect parse("offer the unicorn", none) fails :no_such_thing("unicorn")
  expect parse("is it expensive", none) fails :no_such_question
  expect parse("point", none) fails :needs_more("point")
}

test "a line with no letters is a move only if it's blank, and then it's Enter" {
  request: Str? = each(none, some("gaga"))
  marks = " \t!\"#$%&'()*+,-./0123456789:;<=>?@[\\]^_`|~".char_list()
  for first in marks {
    for second in marks {
      line = "{first}{second}"
      command = parse(line, request) catch _ { Command.help }
      expect (line, command) == (line, if line.is_blank() { :play(:go_on) } else { :help })
    }
  }
}

test "no line makes the parser panic" (line: Text, request: Text?) {
  _ = parse(line, request) catch _ { Command.help }
}

test "a habit is typed by its name in the list, and a stretched word by any name for its thing" {
  expect parse("Suppose endings.", none) == :inquire(:suppose(:habit(:no_endings)))
  expect parse(each("forget cookie", "forget the cookies"), none)
    == :inquire(:forget(:stretch(:cookie)))
  expect parse("suppose no_endings", none) fails :no_such_quirk("no_endings")
}
