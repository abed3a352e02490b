# Notes

## Open questions
None.

## Rules that must always hold
1. Within one trip, the same word always comes out the same way, even if I upgrade the game halfway through. That covers her name for each thing, how she copies each word, and the steps on the way home.
2. What she wants is fixed before she asks, and is something she has seen.
3. Being understood always calms her somewhat, even when the answer is no.
4. She never misleads me: her answers are true, the right guess always works, and a wrong one never does.
5. A player who has worked out how she talks can get through the trip without a tantrum, and needs no luck, even if I upgrade the game halfway through.
6. My glossary never loses a word or a note, even if I quit, upgrade the game or the power fails.
7. In a trip that begins under this release, she says none of the barred forms.
8. `habits`, `suppose`, `forget`, `predict` and `theory` never give away anything that I haven't been shown. Their replies depend only on what I've typed and what the game has told me, never on her real habits, her unheard words or what she wants.
9. Those commands never change the trip, my glossary or what she'll want later.
10. In a trip that began under this release, her true habits and stretched words, in her order, fit every counted word, and list what she's asking for, and not as ruled out, unless she has made up its name.
11. My theory and the marks in `habits` are saved as surely as the glossary.
12. A theory never makes up names, and never gives a barred form, even as a step.
13. What's ruled out is the same after I quit and come back.
14. Crossing off changes no cost, no word of hers, nothing in my glossary, and no "Fits" count.
15. A run never overwrites a save that it hasn't itself read or written.
16. Looking up the word that a note's reply named always shows that note.

## Other rules
- There are eight trips, six weeks apart, and the story ends on her third birthday. The glossary can still be read after that, and the theory worked on, with the last trip's words.
- She's understood when the player names or offers the very thing. Repeating her own word only counts as being heard, unless it's also a name for that thing, as "grape" is for grapes. Being heard only calms upset that has built up.
- A trip has four stops. She wants nothing in the parking lot, and one thing in each of three aisles. The shelves hold more as she grows.
- The first thing that a child ever wants comes out as "gaga". Other things may too.
- She favors wants whose names she garbles most, and those whose names have changed since you heard them. She doesn't chatter about a thing that she'll ask for on that trip.
- Before each trip she outgrows one habit for good, and may pick up another. She stretches two words at first, and none on the last two trips. From the fifth she makes up names, such as "moo juice".
- Her speech matures by trading babyish habits for milder ones, and by telling more things apart. She goes on mispronouncing most names, since the puzzle needs her mistakes.
- English slurs, obscenities and forms that sound like them are barred, also within a made-up name and in the steps on the way home. They include "mammie", "bussie", "gaybo" and "ike", which is barred by itself so that "loud bike" can't become "owd ike". "Ykie" is barred only as a whole word, so "bykie" and "aykie" stay. Nursery words such as "poo" and ordinary words such as "gay" are allowed, and so are "gayble", "ote it", "arrit it" and "awit it".
- A habit leaves a word alone if it would make it offensive.
- A form that's in the glossary stays there, even once it's barred. The way home may quote it, as in "At 30 months it was bussie", and so may `theory`, as what she said.
- The tantrum comes at a fuss of 24. Wanting something is 2, until she's understood. Pointing or moving on adds 1, a question 2, a wrong guess 3, and giving up 8. Her third and fourth turns of waiting each add 1 more, the next two add 2, and later ones add 3.
- Being understood calms up to 2 more, and a yes up to 3. Repeating her word, and saying the adult word that she has stretched or part of a name that she has made up, each calm up to 2, once for each request, and a word that is both does both. Repeating it also starts her waiting afresh. Tiredness is never calmed.
- Once she has agreed to any of a made-up name, saying either part or the whole of it changes nothing, and she nods that it's part of her name or her whole name. Only repeating her own word or a stretched word gets "She has already agreed to that". A made-up name that she pronounces properly is her own word.
- Each trip has $6 to spare. You can't say yes to what costs more than is left, isn't for sale or isn't for children.
- You can point at or offer only what she has seen today, but can say the name of any thing in the game. Mistyped lines cost nothing, and nor does saying a word that's no thing's name, so trying the parts of a made-up name is often free.
- The ordinary English plural of any name for a thing, such as "bunnies", "scarves" or "cacti", works wherever that name does.
- A question asks about one feature. One with a "not", a second feature or a thing in it is turned down at no cost. "Fly" and "grey" do for "flies" and "gray".
- A tantrum ends the trip, and not the story.
- A word that she's asking with enters the glossary when it's understood, or when the trip ends.
- A note hangs on one word, or on a two-word name that's in quotes or that she's asking with, and the reply names that word. One "the" before it is skipped, unless that has quotes or a mark of its own. "A" isn't, since it can be her word. A note that's made after her birthday has her age on the last trip.
- Single and curly quotes around the word count as double quotes do, in a note and in a lookup. An apostrophe inside a word is part of it. A character that can't be printed is filed and looked up as the "�" that's shown for it.
- A lookup takes her word, either half of a two-word name, or any name for the thing. A note on a two-word name is found by either half, and a lookup of a two-word name shows the notes on either half, whether or not the name has entered the glossary.
- An old note stays under the word that it has. So one that an earlier release filed under `'gaga'` is found by `glossary 'gaga'`, and not by `glossary gaga`.
- A theory has at most four habits and two stretched words. `suppose` refuses an unknown name, what's there already, what I've been told that she has outgrown, a habit that clashes with one in the theory, and one too many, and gives the first of those reasons that applies. Only the eleven pairs that clash at any age are refused, and not pairs such as doubling and gliding, which only miss each other in time. `forget` refuses what isn't there. A refusal changes nothing.
- A theory's habits apply in the order of `habits`. If two stretched words fit, the one supposed first wins, but a stretched word still names its own thing. A stretched word can be typed as any name for its thing, such as "cars".
- `theory` tests each name and each copy that the glossary has from this trip, and a copy without stretching. A name counts as made up if it's two words.
- While she's asking, a thing is ruled out if, during this request, I offered it or said its name and it wasn't what she wanted, it doesn't agree with one of her answers, or she thumped out the wrong number of beats for it. Nothing else rules it out, not even pointing or a move that's refused. It makes no difference whether I change my theory before or after she tells me.
- A thing's beats are those of the word that my theory has her trying to say. What's ruled out by them isn't marked, even where that crosses off what she wants.
- A true theory may miss, without warning, in a trip that an earlier release began.
- Any name for a thing rules it out, even if that's also her own word or the word that she has stretched.
- `theory`, `suppose` and `forget` leave what's ruled out off the things that her word could be, and list those that they left out on one more line, if there are any. Both lists are in the order of `look`.
- A new trip drops from my theory what she has just outgrown, and says so. Nothing else changes it for me.
- A save from before there were theories opens with an empty one, and with marks for all that she has outgrown. It has none for earlier ways home, apart from the one that it stopped on.
- A save from before things were crossed off opens with nothing ruled out.
- The program exits with 1 if the save is damaged, in use or can't be written, or if `--seed` names another child than the saved one. It never overwrites a save that it can't read.
- If the save is no longer the one that a run last read or wrote, even if it's the same child's or is damaged, the run leaves it alone. In place of the reply to its next change, it says that the save was replaced, and exits with 1. Lines that change nothing are answered until then.
- If the saved file is simply gone, the next change saves the game again. If its folder has gone too, the game can't be written.
