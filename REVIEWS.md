# Reviews

## 2027-01-06, at ebe2800

One small bug. I found no wrong score, leaked word or clue, stall or panic.

### Bug
**The countdown can be nearly three seconds shorter than it says.**
- Input: start the server at the usual pace. ann and bob sit down at once, and cat 2.8 seconds
  later. It's the same for a START, or a guess that ends a round, 2.8 seconds after a beat.
- Right answer: the round begins 15 seconds later. NOTES.md says "The countdown to a round takes 15
  seconds", and the players are told `The next round begins in 15s.`
- What it did: `=== Round 1 of 6 ===` came 12.2 seconds after that line. The writer still gets the
  full 90 seconds, so all that's lost is time to read the reveal or to PAUSE.

### For the owner to decide
I saw each of these happen. None breaks a written rule, but each could hurt a player.
1. **A guest who types only the code gives it to strangers.** Answering the greeting with `MS5APF`
   seats them at the common table, which is told `ms5apf sits down.` A stranger's `spy ms5apf` then
   gets a seat at the private table, and its host can't remove them.
2. **A guest whose name is refused ends up at the common table.** `José CODE`, `mary-jo CODE`,
   `Mary Jo CODE` and `José NEW` each get `A name is 1 to 16 letters (A to Z) or digits. Yours?`
   Answering `jose` seats them at the common table, with nothing to say that it isn't their party's.
   After a name that's taken, the code is remembered.
3. **A player who drops and comes back never sees their own round's reveal.** cat guesses right,
   drops and sits down again. She keeps her 46 points, but the round's end and LAST show her only
   the headline. This is the open question in NOTES.md.
4. **Whoever takes a dropped name gets what went with it:** its points, and the host's role if the
   star is still lit. Trying the black hole's name also shows whether it has left. These were
   settled as built, and matter only if the server is opened to people who aren't trusted.

### What I tried
All of it was on the built server, over TCP.
- About 11,000 rounds by bots at tables of 3 to 8, with breaks and silent writers, and half of them
  with random drops. The bots checked the pay, each round's and game's scores, LAST against the
  reveal, and that no reveal or letters went to someone with no role, or names to another table.
  Without drops, no word repeated until its deck ran out.
- The common table and fifty private ones, all full, with the longest names, clues and guesses.
- Lines of 1,023 bytes to 10 MB, whole and split; tabs, NULs, escapes, telnet bytes and bad UTF-8;
  names such as `GET NEW` and `quit new`; a disguised word in a clue; a second LOOK or GUESS.
- Floods of blank lines, of LAST and of one endless line, which delayed no letter. A player who
  stopped reading was dropped after 61 seconds, and a nameless one after five minutes. Silent
  players kept their seats. Also resets, a half-closed connection and a shutdown.

### What the claims leave out
The program is right in each of these, and README.md now calls them only tested.
- A scratch copy still passed `stet prove` with three slips: LAST always said `There's no round to
  show.`, a private table didn't wait after a game, and an outbox overflowed at one byte.
- From reading the claims, none says that a game's last round counts toward its result, or what the
  black hole's stake is. My slips for those two were inconclusive, since a secrecy lemma was then
  neither proved nor refuted.
