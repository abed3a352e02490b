# Reviews

## 2027-01-09, at 5b2e699
Three bugs, and none is in crossing off.

### Bugs, worst first
1. **A run whose folder was replaced overwrites the game that's there now.**
   - Input: leave `tmp/main --save kid --seed 1` open. In another terminal, `mv kid kid.old`, run `tmp/main --save kid --seed 31`, press Enter, type `note gaga sweet, not round`, and quit. Then press Enter in the first terminal. Putting a copy of another save in the folder's place does the same.
   - Right: seed 31's glossary is kept (rule 6 of NOTES.md). The first run could stop with an error, as it does if the folder is simply gone.
   - Seen: the first run carries on with no warning, and `kid` now holds seed 1's child. Seed 31's words and note are in neither folder.
2. **She calls the bagel "gaybo", which is a homophobic slur in Britain and Ireland.**
   - Input: `--seed 14`, and then Enter and `give up` in turn, until the fifth trip. Or, in a new game, `suppose swapping`, `suppose gliding` and `predict bagel`.
   - Right: another form. NOTES.md allows the ordinary word "gay", but bars English slurs, in her speech and in a theory.
   - Seen: `She shows you the bagel. "GAYBO!"`, and `Your theory calls the bagel "gaybo".` It was printed in 64 of 1,500 years played that way.
3. **Some ordinary plurals aren't known, so the game denies having what it has.**
   - Input: `--seed 6`, where she names the butterfly at once, and then `glossary butterflies` and `look butterflies`.
   - Right: the same replies as for `butterfly`. NOTES.md says that a lookup takes any name for the thing, and `cookies` and `strawberries` work.
   - Seen: `That isn't in your glossary yet.` and `There's no butterflies here.` When she wants the butterfly (see seed 487, below), `say butterflies` and `offer butterflies` are turned down at no cost, while `say butterflys` works. `predict` says that there's no such thing anywhere in the game for `candies`, `teddies`, `scarves`, `bunnies`, `bears`, `planes`, `bicycles` and `doughnuts`.

### For the owner to decide
- **A theory that fits every word can cross off what she wants** (the open question in NOTES.md). It's enough to be missing a stretched word. With `--seed 487`, offer the cabbage, the toothbrush, the pineapple and the soap as she asks for them, saying no and pressing Enter to go on. When she asks for "buggie", type `say buggie`, and suppose diminutive, endings, backing and voicing, which are her true habits. The reply is `Fits 7 of 7` and `Ruled out: butterfly.` She wants the butterfly, and `suppose bird` brings it back. It's rare: with her true habits and at most one stretched word, it happened 3 times in the first two trips of 600 children. Should a thing that's ruled out only by its beats be marked as such?
- **A true theory can miss in a trip that an earlier release began,** as README.md says, but the game gives no warning. In seed 23's fifth trip, saved at 8968b7c while she asks for "bussie", her true theory says `Fits 4 of 4` and `nothing seen today could be "bussie"`.
- **Should "ykie" be barred?** It's the bike under diminutive and beginnings, and sounds like "Ikey", a dated slur.

### What I tried, and found nothing in
- 401 whole years of random moves and of true and wrong theories, with restarts during requests, against a separate model of crossing off. Both lists and their order always matched, and her true theory fitted every word and kept her want.
- 10,000 more years of giving up, which all reached her birthday.
- 120 saves from each of four earlier releases, cut off at random. Each went on just as it did under the release that wrote it.
- A save that's empty, cut short or removed while in use, and a second run through a link to the folder. A game.json that links out of its folder is refused and left alone.
- The game piped into itself, closed input, the largest seed, a 10 MB note, and notes with control characters, invalid bytes and emoji.
- Reading all of src/golden/forms.txt.

## 2027-01-09, second review, at ca25ba7
Three small bugs, and none loses data. The code hasn't changed since the review above, so its bugs are still open too.

### Bugs, worst first
For the first two, start with `--seed 27`, and type Enter and `give up` in turn until she asks for "twee tat" (tree cat, her name for the squirrel) on the fifth trip.

1. **A note on the two-word name that she's asking with can't be found by either half.**
   - Input: `note twee tat a tree something?`, and then `glossary twee` or `glossary tat`.
   - Right: the note, as for `glossary twee tat`. NOTES.md says that a note can hang on a two-word name that she's asking with, and that a lookup takes "either half of a two-word name".
   - Seen: `That isn't in your glossary yet.` It fails the other way round too: after `note tat probably cat`, `glossary twee tat` leaves that note out. Both work once the name is in the glossary, which is after the player needed them. After `give up`, that isn't until the trip ends.
2. **The game says that she has "already agreed" to a word that was never said.**
   - Input: `say tree`, and then `say cat` or `say tree cat`. Saying `cat` and then `tree` does the same.
   - Right: a reply that's true, and tells the player that this is the rest of her name. It needn't calm her again, since NOTES.md allows that once for each request.
   - Seen: `She has already agreed to that. Now she's waiting for the rest.` She hasn't heard "cat", and the player who has just worked out the whole name is told that they're repeating themselves.
3. **After a tantrum in the first parking lot, she never asks for the gaga, but the ending remembers it.**
   - Input: `--seed 31`, `point car` 24 times, and then Enter and `give up` in turn until her birthday.
   - Right: NOTES.md says that the first thing that a child ever wants comes out as "gaga".
   - Seen: her first request is "Gah!", for the taxi, on the second trip. She never says "gaga" all year, and the story still ends with `you ask if she remembers the gaga` and `"You mean the chocolate,"`. It takes a player who does nothing but point.

### For the owner to decide
- **Should a note's word be read more loosely, or the reply name it?** `note 'twee tat' soft`, once she has stopped asking, is filed under `'twee`, and curly quotes go the same way. `note the gaga is sweet` is filed under `the`, though `glossary the gaga` skips that word. Each gets `Noted.`, and then looking up her word doesn't show it. The whole glossary still does.
- **Should `does it fly?` be a question?** It gets `She wouldn't follow that`, at no cost, while `does it have wheels?` and `is it something that flies?` work.

### What I tried, and found nothing in
- 2,000 whole years of random moves and restarts (566,000 lines), against a separate model of the costs in NOTES.md. The bar, the money, the tantrums, her answers and beats, the glossary's entries, `look`, the way home and the birthday's counts always matched. Lookups missed only as in bug 1.
- Reading every two-word name, and every step to one, that 1,500 children have. None is plainly offensive. In those years, her requests that are also words of a command ("a", "at", "to" and "gray") are rare, and she always mispronounces over half of all names.
- 400 saves, each passed up through as many as five earlier releases, with moves under each, and finished under this one. None lost a word or a note. All five releases refuse today's saves and leave them alone.
- 150 runs ended by a signal while saving, four runs started at once on a new folder, a save that can't be written, CRLF input, and 5,000 notes.
- Empty and unset HOME and XDG_DATA_HOME, a linked default folder, dangling links, one save folder inside another, and folder names that aren't UTF-8.
