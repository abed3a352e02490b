// Tells the player what can be typed, and what was wrong with a line that couldn't be read.
import ./commands { Mistake }

pub const page: List<Text> = [
  "  point THING      Ask her what she calls it. It's the gentlest way to learn.",
  "  is it round?     Ask a question. Also: food, drink, sweet, cold, long, soft,",
  "                   noisy, animal, wheels, flies, wear, or a color.",
  "  say HER WORD     Repeat it back. That soothes her, once for each request.",
  "  say THING        Guess. If you're wrong, you hear how she'd pronounce it.",
  "  offer THING      Guess. If you're wrong, you hear what she calls it.",
  "  yes, no          Answer, once you've understood. Either way she's calmer,",
  "                   but a yes buys a little more.",
  "  give up          Move on without knowing. She won't like it.",
  "  look [THING]     See all that she has seen today, or one thing closely.",
  "  glossary [WORD]  Read her words so far, or look one up.",
  "  note WORD TEXT   Add a note of your own to the glossary.",
  "  habits           List how a child may talk, and what you've been shown.",
  "  suppose NAME     Add a habit or a stretched word to your theory of her.",
  "  forget NAME      Take one out of your theory.",
  "  predict THING    See what your theory calls a thing, step by step.",
  "  theory           Test your theory, and see what her word could mean.",
  "  help, quit",
  "",
  "In the bar, # is tiredness, which only grows, and ~ is upset, which you can calm. When it's full, she has a tantrum. Looking and reading are free.",
]

pub fn for_mistake(mistake: Mistake) -> Text {
  match mistake {
    :unknown_command => "That isn't a command, a thing or her word. Type help for the commands."
    :no_such_thing(name) => "There's no {name} here. Type look for what she has seen."
    :not_in_game(name) => "There's no {name} anywhere in this game."
    :no_such_quirk(name) =>
      "There's no habit or stretched word called {name}. Type habits for their names."
    :no_such_question => "She wouldn't follow that. Type help for what you can ask."
    :needs_more(verb) => "Type {verb} and then a word."
    :incomplete_note => "Type note, then a word, and then what you want to remember about it."
  }
}
