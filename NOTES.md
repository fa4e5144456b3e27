# Notes

## Rules that must always hold
1. Every letter of the clue is in the star or in the hole, in its proper place, and never in both.
2. Nobody is sent text they haven't earned. While a round lasts, only the writer is sent the word,
   only the black hole is sent fallen letters, and a watcher is sent just what the star had left
   when they looked. A finished round's word, clue and guesses go to those who played it, and to
   nobody else.
3. A watcher gets one look and then one guess. The black hole gets one guess.
4. Holding off for another letter always pays more. It's measured to the LOOK, and not to the guess.
   The writer scores what the boldest successful watcher does.
5. If the black hole gets the word, nobody who was still waiting scores, and nobody who had already
   answered loses anything. If it misses, the table can't tell that from a lean.
6. A dropped, silent or slow connection never stalls the table or gets anyone else cut off, and a
   connection that ends always frees its name and seat. A private table may wait for START, but
   where three are present, no host who is silent or gone can keep two others from playing.
7. Roles rotate: everyone who stays gets their turn to write and to be the black hole.
8. While a star is lit, the other players are sent the same whether the black hole sits silent,
   leaves or comes back, and every list of players shows its name once, where it stood. If nobody
   has that name when the round ends, everyone is told once that it has left, after the reveal and
   before the scores or the game's result. README.md says how someone could find out sooner. Anyone
   else's coming and going is announced at once.
9. A clue never contains anything that would be a right guess, forward or backward, however it's
   spaced or punctuated.
10. Nothing said or done at one table is ever sent to another, or changes its game. Nobody sits at a
    private table without opening it or giving its code.
11. Someone who has given a code or NEW never sits at the common table until they've been told why
    that failed, and asked their name afresh.
12. A break never changes a round that has been dealt.
13. LAST answers only the player who typed it, spends no look or guess, and changes no score. It
    shows a round just as it ended, whoever has left since, until another finishes or the table
    empties. A new game doesn't replace it, and nor does a round whose star was never lit.
14. Every count of missing players is true when it's sent, and is never zero. Everyone is told the
    count once as the table begins to wait for players, and once more whenever someone sits down or
    leaves or a break begins, after any change of host. No new count is sent when an away player
    comes back and the table is still short.

## Other rules that a player would notice

### Sitting down
- A name is 1 to 16 ASCII letters or digits, shown in lower case, and a player has to sit down
  within five minutes of connecting.
- The last word of an answer of two or more is NEW or else a code, whatever it looks like. A bad
  name, or a third word, gets the rule for names, and the code isn't checked or counted yet.
- An open table's code by itself is taken as a code at every prompt for a name. Any other single
  word is a name, even NEW.
- The latest code or NEW is remembered until `What's your name?` is asked again, and a bare name
  acts as if it followed. If no table has that code by then, it counts as a wrong one.
- Asking for a seat at a full table ends the connection.
- Everyone who reaches the port is trusted, as at a party. Nothing stops one person from holding
  several seats or tables, or from coming and going as often as they like.

### Connections
- A name can't be taken from a connection that still holds it. If that died without closing, the
  name stays taken until TCP gives up on it.
- A player who is 256 KB behind, or has blocked the server's writes for a minute, is disconnected.
- A line of over 1,024 bytes is refused. Before a player has sat down, it ends the connection.

### Clues and guesses
- No word repeats at a table until all have been dealt there. The deck needn't be safe from a
  determined cheat, who could count it or work out its shuffle.
- A clue is printable ASCII, shown in capitals. Digits and punctuation count as letters and fall
  like them. Both sides see where the spaces are.
- A guess ignores case, spaces, hyphens and a closing `.`, `!` or `?`, so two words are joined up
  and spent as one guess. One that isn't a word of up to 30 letters is refused, and isn't spent.
- A watcher who has looked but not guessed is still waiting, and can be swallowed. Until they guess,
  they get a line for each letter in place of the picture, so that what they read stays on screen.
- The table is told who looks and who answers. Only the guesser is told if they were right, until
  the round ends.
- The table hears of at most one lean in each letter's time, counting the black hole's miss, even
  after the last letter has fallen.

### Turns and scores
- Someone who sits down while a star is lit sits out that round, and joins the back of the line to
  write. That goes for a player who has dropped and come back, even the black hole.
- A writer goes to the back of the line when their star is lit or their time runs out. If the round
  is called off because others left, they keep their place, and get a new word.
- The black hole is whoever is next in line to write. But once a player has gone two laps of the
  table without that role, as when the one before them never writes, it goes to whoever has waited
  longest. They keep their place in the line to write.
- A round is called off, and isn't counted, if its writer leaves or fewer than three players remain
  before the star is lit. After that it goes on whoever leaves, even the black hole.
- A game's length is fixed when its first word is dealt, even if that round is called off.
- Points go by name, so they survive a drop, and whoever takes a dropped name gets what went with
  it. They're cleared when the game ends or the table empties.

### Waits, hosts and breaks
- With three present, everyone is told once of a countdown, or of whose START is needed, as that
  wait begins. That includes an away player whose WHO made three. A table that's waiting for START
  is told again when its host changes.
- A countdown is announced as 15 seconds, and lasts that and up to one letter's time more. The time
  that WHO or a newcomer gets is at most 15 seconds, and right to within a letter's.
- A guest stays ready if the table runs short of players, or if they become the host. If a ready
  guest types START again, they alone are told what the table is waiting for. A ready host's table
  needs one more START, from anyone, themselves included.
- A started table that's short of players isn't waiting for START, so its host can call a break.
- A break is announced in the name of the host who last asked for it, even if they've since left.
  START doesn't take back a break that's still to come.
- A host who is away is still the host, and a player who is away can take over. Someone who drops
  and comes back has been seated only since then.
