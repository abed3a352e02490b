# Notes

## Open questions
None.

## Rules that must always hold
1. Within one trip, the same word always comes out the same way, even if I upgrade the game halfway through. That covers her name for each thing, how she copies each word, and the steps on the way home.
2. What she wants is fixed before she asks, and is something she has seen.
3. Being understood always calms her somewhat, even when the answer is no.
4. She never misleads me: her answers are true, the right guess always works, and a wrong one never does.
5. A player who has worked out how she talks can get through the trip without a tantrum, and needs no luck, even if I upgrade the game halfway through.
6. The game never loses a word or a note from my glossary, my theory, the marks in `habits` or what's ruled out, even if I quit, upgrade the game or the power fails.
7. A run never overwrites a save that it hasn't itself read or written, even one of the same child or one that's damaged. If its own has been replaced, it answers lines that change nothing, and in place of the reply to its next change it says so and stops. If the file is simply gone, that change saves the game again.
8. She says none of the barred forms in a trip that begins under this release, and a theory never gives one, even as a step.
9. `habits`, `suppose`, `forget`, `predict` and `theory` never give away anything that I haven't been shown. Their replies depend only on what I've typed and what the game has told me, never on her real habits, her unheard words or what she wants.
10. Those commands never change the trip, my glossary or what she'll want later. Crossing off changes no cost, no word of hers, nothing in my glossary and no "Fits" count.
11. In a trip that began under this release, her true habits and stretched words, in her order, fit every counted word, and list what she's asking for, and not as ruled out, unless she has made up its name. A theory never makes up names.
12. Looking up the word that a note's reply named always shows that note.

## Other rules

### The year
- The trips are six weeks apart, and the story ends on her third birthday. A tantrum ends only the trip. After the story, the glossary can still be read, and the theory goes by the last trip's words.
- A trip has four stops. She wants nothing in the parking lot, and one thing in each of three aisles. The shelves hold more as she grows.
- The first thing that a child ever wants comes out as "gaga". Other things may too.
- She favors wants whose names she garbles most, and those whose names have changed since I heard them. She doesn't chatter about a thing that she'll ask for on that trip.
- Before each trip she outgrows one habit for good, and may pick up another. She trades babyish habits for milder ones and tells more things apart, but goes on mispronouncing most names, since the puzzle needs her mistakes.
- She stretches two words at first, and none on the last two trips. From the fifth she makes up names, such as "moo juice".

### Moves and what they cost
- The tantrum comes at a fuss of 24. Wanting something is 2, until she's understood. Pointing or moving on adds 1, a question 2, a wrong guess 3, and giving up 8. Her third and fourth turns of waiting each add 1 more, the next two add 2, and later ones add 3.
- Being understood calms up to 2 more, and a yes up to 3. Saying the adult word that she has stretched, or part of a name that she has made up, calms up to 2, once for each request. If that's also her own word, it counts as repeating it too. Only upset that has built up can be calmed.
- Repeating her own word only counts as being heard, unless it's also a name for the thing that she wants, as "grape" is for grapes.
- Once she has agreed to any of a made-up name, saying either part or the whole of it changes nothing, and she nods that it's part of her name or her whole name. A made-up name that she pronounces properly is her own word.
- Each trip has $6 to spare. I can't say yes to what costs more than is left, isn't for sale or isn't for children.
- I can point at or offer only what she has seen today, but can say the name of any thing in the game. Saying a word that's no thing's name costs nothing, so trying the parts of a made-up name is often free.
- The ordinary English plural of any name for a thing, such as "bunnies", "scarves" or "cacti", works wherever that name does.
- A question asks about one feature. One with a "not", a second feature or a thing in it is turned down at no cost. "Fly" and "grey" do for "flies" and "gray".

### Barred forms
- English slurs, obscenities and forms that sound like them are barred, also within a made-up name and in the steps on the way home. A habit that would give one leaves that word alone.
- They include "mammie", "bussie" and "gaybo". "Ike" and "ykie" are barred only as whole words, so "loud bike" can't become "owd ike", but "bykie" and "aykie" are allowed. So are nursery words such as "poo", ordinary words such as "gay", and the near misses "gayble", "ote it", "arrit it" and "awit it".
- The way home and `theory` may quote a form from the glossary that has since been barred, as in "At 30 months it was bussie".

### The glossary
- A word that she's asking with enters the glossary when it's understood, or when the trip ends.
- A note hangs on one word, or on a two-word name that's in quotes or that she's asking with. One "the" before it is skipped, unless that has quotes or a mark of its own. "A" isn't, since it can be her word. A note that's made after her birthday has her age on the last trip.
- Single and curly quotes around the word count as double quotes do, in a note and in a lookup. An apostrophe inside a word is part of it. A character that can't be printed is filed and looked up as the "�" that's shown for it.
- A lookup takes her word, either half of a two-word name, or any name for the thing. It finds a note whether or not that word has entered the glossary.
- A note that an earlier release filed with its quotes, such as `'gaga'`, is found by `glossary 'gaga'`, and not by `glossary gaga`.

### The theory
- `suppose` refuses an unknown name, what's there already, what I've been told that she has outgrown, a habit that clashes with one in the theory, and one too many, and gives the first of those reasons that applies. Only the eleven pairs that clash at any age are refused, and not pairs such as doubling and gliding, which only miss each other in time.
- A theory's habits apply in the order of `habits`. If two stretched words fit, the one supposed first wins, but a stretched word still names its own thing. A stretched word can be typed as any name for its thing, such as "cars".
- `theory` tests each name and each copy that the glossary has from this trip, and a copy without stretching. A name counts as made up if it's two words.
- Saying any name for a thing that she doesn't want rules it out, even if that's also her own word or the word that she has stretched. Pointing rules out nothing. It makes no difference whether I change my theory before or after she tells me.
- The line of what's ruled out has only things that the theory would otherwise have listed, and is left out if there are none. Both lists are in the order of `look`.
- A new trip says what it has dropped from my theory.

### The save
- The program exits with 1 if the save is damaged, is in use, was replaced or can't be written, as when its folder has gone, or if `--seed` names another child than the saved one.
- A save from before there were theories opens with marks for all that she has outgrown, and for the way home that it stopped on, if any.
