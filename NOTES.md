# Notes

## Open questions
- Should a table be told the new count when an away player comes back and it's still short? Today
  it hears only `ann is back.`, so the last count on screen is one too high until someone comes,
  goes or types WHO.

## Rules that must always hold
These hold at every table.

1. Every letter of the clue is in the star or in the hole, in its proper place, and never in both.
2. Nobody is sent text they haven't earned. While a round lasts, only the writer is sent the word,
   only the black hole is sent fallen letters, and a watcher is sent just what the star had left
   when they looked. A finished round's word, clue and guesses go to those who played it, and to
   nobody else.
3. A watcher gets one look and then one guess. The black hole gets one guess.
4. Holding off for another letter always pays more. It's measured to the LOOK, and not to the guess.
   The writer scores what the boldest successful watcher does.
5. If the black hole gets the word, nobody who was still waiting scores, and nobody who had already
   answered loses anything. If it misses, the table can't tell that from a lean.
6. A dropped, silent or slow connection never stalls the table. A private table may wait for START,
   before a game or in a break, but where three are present, no host who is silent or gone can keep
   two others from playing.
7. Roles rotate: everyone who stays gets their turn to write and to be the black hole.
8. Until a round ends, the other players are sent the same whether the black hole has left, has left
   and come back, or is sitting silent. Its name and seat are still free at once, so someone with a
   second connection can find out, and a full table has room for one more.
9. A clue never contains anything that would be a right guess, forward or backward, however it's
   spaced or punctuated.
10. Nothing said or done at one table is ever sent to another, or changes its game. Nobody sits at a
    private table without opening it or giving its code.
11. A break never changes a round that has been dealt.
12. LAST's answer goes only to the player who typed it. It spends no look or guess, and changes no
    score.
13. LAST shows a round as it ended. Later play doesn't alter it, and nor does another player's
    leaving.
14. Other people's slow connections never get a player or a newcomer cut off, and a connection that
    ends always frees its name and seat.
15. Someone who has given a code or NEW never sits at the common table until they've been told why
    that failed, and asked their name afresh.
16. Every count of missing players is true when it's sent, and is never zero.

## Other rules that a player would notice
- A name is 1 to 16 ASCII letters or digits, shown in lower case, and a player has to sit down
  within five minutes of connecting.
- The last word of an answer of two or more is NEW or else a code, whatever it looks like. A bad
  name, or a third word, gets the rule for names, and the code isn't checked or counted yet.
- The latest code or NEW is remembered until `What's your name?` is asked again, and a bare name
  acts as if it followed. If no table has that code by then, it counts as a wrong one.
- An open table's code by itself is taken as a code at every prompt for a name. Any other single
  word is a name, even NEW.
- A full table, common or private, ends the connection.
- Everyone who reaches the port is trusted, as at a party. Nothing stops one person from holding
  several seats or tables, or from coming and going as often as they like.
- A name can't be taken from a connection that still holds it. If that died without closing, the
  name stays taken until TCP gives up on it.
- A clue is printable ASCII, shown in capitals. Digits and punctuation count as letters and fall
  like them, in random order. Both sides see where the spaces are.
- A guess ignores case, spaces, hyphens and a closing `.`, `!` or `?`, and one that isn't a word of
  up to 30 letters is refused, and isn't spent. So two words are joined up, and spent as one guess.
- The word's ordinary English plural is a right guess, as is the word with S or ES added, or with
  IES for a last Y. So SNOWMEN and SNOWMANS are right, and SNOWMENS isn't. A plural is never dealt.
- A watcher who has looked but not guessed is still waiting, and can be swallowed. Until they guess,
  they get a line for each letter in place of the picture, so that what they read stays on screen.
- The table is told who looks and who answers. Only the guesser is told if they were right, until
  the round ends.
- The black hole may lean whenever it likes, as a bluff, and its miss is shown by the same line. The
  table hears of at most one lean in each letter's time, counting that miss, even after the last
  letter has fallen.
- Someone who joins after the star is lit, or drops and comes back, sits out that round, and joins
  the back of the line to write.
- From the lighting of the star until the round ends, nobody is told of any coming or going under
  the black hole's name. WHO and a newcomer's list show that name once, where it stood. Whoever sits
  down under it is a latecomer, and is in line to write from that moment. All other coming and going
  is announced at once.
- If nobody is seated under the black hole's name when the round ends, everyone is told once that it
  has left, after the reveal and before the scores or the game's result.
- The black hole is whoever is next in line to write. But once a player has gone two laps of the
  table without that role, as when the one before them never writes, it goes to whoever has waited
  longest. They keep their place in the line to write.
- Points go by name, so they survive a drop, and whoever takes a dropped name gets what went with it.
  They're cleared when the game ends or the table empties.
- A game's length is fixed when its first word is dealt, even if that round is called off.
- A round is called off, and isn't counted, if its writer leaves or fewer than three players remain
  before the star is lit. After that it goes on whoever leaves, even the black hole.
- A writer goes to the back of the line when their star is lit or their time runs out. If the round
  is called off because others left, they keep their place, and get a new word.
- A writer who runs out of time gets no roles until they send any line.
- The countdown to a round is announced as 15 seconds, and lasts that and up to one letter's time
  more. The time that WHO or a newcomer gets is at most 15 seconds, and right to within a letter's.
- A round that's called off, or whose writer runs out of time, doesn't replace the one that LAST
  shows. A game's final round is kept until the next game's first has finished. A table forgets its
  last round when it empties.
- A waiting table tells everyone whose START it's waiting for when the wait begins, when a third
  player is present, and when its host changes. With fewer than three, it says how many it lacks.
- Whenever anyone leaves a table that's already short of players, common or private, the rest are
  told the count once, after any change of host.
- An away player whose WHO makes three hears of the countdown, or of the wait for START, just once,
  with everyone else.
- A guest stays ready if the table runs short of players. If they type START again, they alone are
  told what the table is waiting for.
- A guest who is ready and then becomes the host stays ready. Their earlier START doesn't begin the
  countdown, and one more from anyone, themselves included, does.
- A started table that's short of players isn't waiting, so its host can call a break.
- A break is announced in the name of the host who last asked for it, even if they've since left.
  START doesn't take back a break that's still to come.
- A host who is away is still the host, and a player who is away can take over. Someone who drops
  and comes back has been seated only since then.
- No word repeats at a table until all have been dealt there. The deck needn't be safe from a
  determined cheat, who could count it or work out its shuffle.
- A player who is 256 KB behind, or has blocked the server's writes for a minute, is disconnected.
- A line of over 1,024 bytes is refused. Before a player has sat down, it ends the connection.
