# Notes

## Open questions
- The spec doesn't say how long she keeps growing. Here there are eight trips, six weeks apart, and the story ends on her third birthday. The glossary can still be read after that.
- "Being understood" is taken to mean that the player names or offers the very thing that she wants. Repeating her own word back only counts as being heard.

## Rules that must always hold
1. Within one trip, the same word always comes out the same way.
2. What she wants is fixed before she asks, and is something she has seen.
3. Being understood always calms her somewhat, even when the answer is no.
4. She never misleads me: her answers are true, the right guess always works, and a wrong one never does.
5. A player who has worked out how she talks can get through the trip without a tantrum.
6. My glossary never loses a word or a note, even if I quit or the power fails.
