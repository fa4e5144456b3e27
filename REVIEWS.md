# Reviews

## 2027-01-06, at ebe2800

One small bug. I found no wrong score, leaked word or clue, stall or panic.

### Bug
**The countdown can be nearly three seconds shorter than it says.**
- Input: start the server at the usual pace. ann and bob sit down at once, and cat 2.8 seconds
  later. It's the same for a START, or a guess that ends a round, 2.8 seconds after a beat.
- Right answer: the round begins 15 seconds later. NOTES.md says "The countdown to a round takes 15
  seconds", and the players are told `The next round begins in 15s.`
- What it did: `=== Round 1 of 6 ===` came 12.2 seconds after that line. The writer still gets the
  full 90 seconds, so all that's lost is time to read the reveal or to PAUSE.

### For the owner to decide
I saw each of these happen. None breaks a written rule, but each could hurt a player.
1. **A guest who types only the code gives it to strangers.** Answering the greeting with `MS5APF`
   seats them at the common table, which is told `ms5apf sits down.` A stranger's `spy ms5apf` then
   gets a seat at the private table, and its host can't remove them.
2. **A guest whose name is refused ends up at the common table.** `José CODE`, `mary-jo CODE`,
   `Mary Jo CODE` and `José NEW` each get `A name is 1 to 16 letters (A to Z) or digits. Yours?`
   Answering `jose` seats them at the common table, with nothing to say that it isn't their party's.
   After a name that's taken, the code is remembered.
3. **A player who drops and comes back never sees their own round's reveal.** cat guesses right,
   drops and sits down again. She keeps her 46 points, but the round's end and LAST show her only
   the headline. This is the open question in NOTES.md.
4. **Whoever takes a dropped name gets what went with it:** its points, and the host's role if the
   star is still lit. Trying the black hole's name also shows whether it has left. These were
   settled as built, and matter only if the server is opened to people who aren't trusted.

### What I tried
All of it was on the built server, over TCP.
- About 11,000 rounds by bots at tables of 3 to 8, with breaks and silent writers, and half of them
  with random drops. The bots checked the pay, each round's and game's scores, LAST against the
  reveal, and that no reveal or letters went to someone with no role, or names to another table.
  Without drops, no word repeated until its deck ran out.
- The common table and fifty private ones, all full, with the longest names, clues and guesses.
- Lines of 1,023 bytes to 10 MB, whole and split; tabs, NULs, escapes, telnet bytes and bad UTF-8;
  names such as `GET NEW` and `quit new`; a disguised word in a clue; a second LOOK or GUESS.
- Floods of blank lines, of LAST and of one endless line, which delayed no letter. A player who
  stopped reading was dropped after 61 seconds, and a nameless one after five minutes. Silent
  players kept their seats. Also resets, a half-closed connection and a shutdown.

### What the claims leave out
The program is right in each of these, and README.md now calls them only tested.
- A scratch copy still passed `stet prove` with three slips: LAST always said `There's no round to
  show.`, a private table didn't wait after a game, and an outbox overflowed at one byte.
- From reading the claims, none says that a game's last round counts toward its result, or what the
  black hole's stake is. My slips for those two were inconclusive, since a secrecy lemma was then
  neither proved nor refuted.

## 2027-01-06, a second look, at 1b6acd6

One serious bug, which takes an unusual load, and two small ones. The code is as it was for the
review above, so its bug and its four questions are still open.

### Bugs
**1. Many slow readers at one table can shut it until the server is restarted.**
- Input: start with `--pace 10ms`. ann, bob and cat sit at the common table, read everything, and
  write a 40-letter clue whenever they're dealt a word. Seventy more sit down, and then neither read
  nor type. It goes wrong after about a minute. Then close every connection, and try to sit down.
- Input at the usual pace: the same 73 sit down, and each of the seventy sends `help` 9,000 times
  and reads nothing. Someone with a 16-letter name sits down and quits, over and over, until 50
  tries have failed. The first fails after 19 seconds, at about the 2,170th try. Close every
  connection two minutes in. It went the same way in both runs.
- Right answer: the seventy are disconnected, their names and seats are freed, and nobody else is
  harmed. SPEC.md says that "a dropped connection never stalls the table". NOTES.md says so of a
  slow one too (rule 6), and disconnects a player who has blocked writes for a minute.
- What it did:
  - A newcomer who gave a free name was cut off without a word.
  - Players who were keeping up were hit too. At 10ms, bob was cut off. With the flood at a private
    table, a watcher's LOOK got no answer, and the black hole's LEAN ended its connection.
  - WHO still listed all seventy, well over a minute after they had blocked the server's writes.
  - Five minutes after every connection had closed, `ann` and `slow3` still got `Someone here has
    that name. Another?`, and `eve` was still cut off. So nobody could sit at the common table.
    A private table stayed open and unusable in the same way. Other tables were unharmed.
  - The log had `task stopped: Memory` and `cleanup failed`.
- With 40 slow readers, newcomers were cut off too, but the table recovered. With 20, nothing went
  wrong. I saw it only with a flood or a very fast pace, and don't expect it at an ordinary party.

**2. A table that's short of players doesn't say how many it lacks when its host changes.**
- Input: `ann new`, then `bob CODE`, and ann types QUIT.
- Right answer: bob is also told `Waiting for 2 more players.` NOTES.md has a waiting table speak
  "when its host changes", and "With fewer than three, it says how many it lacks."
- What it did: bob got only `ann has left.` and `bob is now the host.`, so the last count on his
  screen was still `Waiting for 1 more player.` WHO gives the right one.

**3. The table can hear more leans than there are letters.**
- Input: the clue is `01234 56789`, a watcher holds off, and the black hole types LEAN on every beat.
- Right answer: by NOTES.md, "one lean for each letter at most".
- What it did: the table heard 15, since they go on after the last letter. This hurts nobody, and
  it may be the note that's wrong.

### For the owner to decide
1. **A first round that's called off still fixes the game's length.** Three start at a private
   table, one quits during the writing, and the host calls a break. Eight more arrive, and START
   gives `=== Round 1 of 6 ===`. No round has been played, yet four of the ten won't write in that
   game, and the host has no way to begin afresh.
2. **A guess of two words is joined up and spent.** For SPIDER, `GUESS a spider` is wrong, and the
   reveal says `cat guessed ASPIDER`. That follows NOTES.md, but the player knew the word.

### What I tried
I looked where the review above didn't, on the built server over TCP.
- From 20 to 95 slow readers at one table, while others played, came and went.
- 514 rounds that compared a watcher's look with the black hole's screen. Each letter was on just
  one side, and each was about as likely to fall first. In each round the two raced to guess right,
  and the watcher was always either told that the points were safe and paid, or swallowed.
- Many at once: 100 asking for one name, 150 for 99 seats, 80 for 49 tables, and 99 typing START.
- Twenty restarts on one port, each with a new code and a new shuffle. Paces from 10ms to 1m. A hard
  limit of 1,024 open files, under which 448 sat down and the next got `The server is full.`
- Names that are commands or HTTP methods, and HTTP and TLS bytes from a seated player.
- Adding four words to a scratch copy as README.md says, three with plurals. Its tests passed.

I didn't check README.md's account of what's proved again.
