# Notes

## Open questions
- **Does playing a round earn its text once it's over?** SPEC.md says that nobody is sent text they
  haven't earned, and doesn't mention a reveal. We take it that it does: a finished round's word,
  clue and guesses go to those who played it, and to nobody else.
- **Is "holding off" measured to the LOOK or to the guess?** We measure to the LOOK. Otherwise the
  best play is to read the whole clue at once and sit on the answer.
- **When does the black hole lean closer?** We let it lean whenever it likes, as a bluff, and show
  its wrong guess by the very same line.

## Rules that must always hold
1. Every letter of the clue is in the star or in the hole, in its proper place, and never in both.
2. Nobody is sent text they haven't earned. While a round lasts, only the writer is sent the word,
   only the black hole is sent fallen letters, and a watcher is sent just what the star had left
   when they looked.
3. A watcher gets one look and then one guess. The black hole gets one guess.
4. Holding off for another letter always pays more, and the writer scores what the boldest
   successful watcher does.
5. If the black hole gets the word, nobody who was still waiting scores, and nobody who had already
   answered loses anything. If it misses, the table can't tell that from a lean.
6. A dropped, silent or slow connection never stalls the table.
7. Roles rotate: everyone who stays gets their turn to write and to be the black hole.
