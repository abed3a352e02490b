# Notes

## Open questions
- The way home recalls a thing's earlier name from the glossary, as in "At 30 months it was bussie." It does so even if that form has since been barred, because it's the parent's record and not something that she says on this trip. Should it leave such a name out?

## Rules that must always hold
1. Within one trip, the same word always comes out the same way, even if I upgrade the game halfway through. That covers her name for each thing, how she copies each word, and the steps on the way home.
2. What she wants is fixed before she asks, and is something she has seen.
3. Being understood always calms her somewhat, even when the answer is no.
4. She never misleads me: her answers are true, the right guess always works, and a wrong one never does.
5. A player who has worked out how she talks can get through the trip without a tantrum, and needs no luck, even if I upgrade the game halfway through.
6. My glossary never loses a word or a note, even if I quit, upgrade the game or the power fails.
7. In a trip that begins under this release, she says none of the barred forms.

## Other rules
- There are eight trips, six weeks apart, and the story ends on her third birthday. The glossary can still be read after that.
- She's understood when the player names or offers the very thing. Repeating her own word only counts as being heard, unless it's also a name for that thing, as "grape" is for grapes. Being heard only calms upset that has built up.
- A trip has four stops. She wants nothing in the parking lot, and one thing in each of three aisles. The shelves hold more as she grows.
- The first thing that a child ever wants comes out as "gaga". Other things may too.
- She favors wants whose names she garbles most, and those whose names have changed since you heard them. She doesn't chatter about a thing that she'll ask for on that trip.
- Before each trip she outgrows one habit for good, and may pick up another. She stretches two words at first, and none on the last two trips. From the fifth she makes up names, such as "moo juice".
- Her speech matures by trading babyish habits for milder ones, and by telling more things apart. She goes on mispronouncing most names, since the puzzle needs her mistakes.
- English slurs, obscenities and forms that sound like them are barred, also within a made-up name and in the steps on the way home. They include "mammie", "bussie" and "ike", which is barred by itself so that "loud bike" can't become "owd ike". Nursery words such as "poo" and ordinary words such as "gay" are allowed, and so are "ote it", "arrit it" and "awit it".
- A habit leaves a word alone if it would make it offensive.
- A form that's in the glossary stays there, even once it's barred.
- The tantrum comes at a fuss of 24. Wanting something is 2, until she's understood. Pointing or moving on adds 1, a question 2, a wrong guess 3, and giving up 8. Her third and fourth turns of waiting each add 1 more, the next two add 2, and later ones add 3.
- Being understood calms up to 2 more, and a yes up to 3. Repeating her word, and saying the adult word that she has stretched or part of a name that she has made up, each calm up to 2, once for each request, and a word that is both does both. Repeating it also starts her waiting afresh. Tiredness is never calmed.
- Each trip has $6 to spare. You can't say yes to what costs more than is left, isn't for sale or isn't for children.
- You can point at or offer only what she has seen today, but can say the name of any thing in the game. Mistyped lines cost nothing, and nor does saying a word that's no thing's name, so trying the parts of a made-up name is often free.
- A question asks about one feature. One with a "not", a second feature or a thing in it is turned down at no cost.
- A tantrum ends the trip, and not the story.
- A word that she's asking with enters the glossary when it's understood, or when the trip ends.
- A note hangs on one word, or on a two-word name that's in quotes or that she's asking with. A lookup takes her word, either half of a two-word name, or any name for the thing. A note that's made after her birthday has her age on the last trip.
- The program exits with 1 if the save is damaged, in use or can't be written, or if `--seed` names another child than the saved one. It never overwrites a save that it can't read.
