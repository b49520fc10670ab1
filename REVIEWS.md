# Reviews

## 2027-01-08, of 74584ed

One bug was found.

### Bug: a new match replaces an unfinished one without asking, if the file was out of reach at the start

This takes only one copy of the program. The save is on a drive that isn't plugged in, and the player plugs it in on seeing "Not saved".

**Input**
1. `mkdir usb`, and run `tmp/main --seed 3 --save usb/match`. Press `f`, play five turns with Space, and press `q`.
2. `mv usb away`, and run the same command. The menu offers no `c`. Press `s`. A match starts with no question, and "Not saved" shows.
3. In another terminal, `mv away usb`.
4. In the game, press `t`, `t`.

**The right answer.** `usb/match` keeps the five-turn match until the player agrees to replace it. Rule 16 in NOTES.md says that a file with an unfinished match "is replaced by a new match only after I answer `y`", and README.md says that a new match asks first.

**What it did.** It never asked. "Not saved" went away, and the file held the new match's three moves in place of the old one's ten. The old match can't be got back.

### For the owner to decide

Each of these was seen, and is deliberate or not ruled out, but could cost a player something.

- **Saves in mid-match overwrite whatever is there.** One copy was left at its final scores while a second played two turns of a new match and quit. One `u` in the first erased that match, with no warning. A text file put in the save's place was overwritten too. README.md says that the last save wins.
- **Ctrl-C quits at once while "Not saved" shows,** where `q` would ask.
- **`q` doesn't ask about a finished match that isn't saved.** The result was lost, and `c` offered the turn before it. NOTES.md says so.
- **The question doesn't name the file.** With `--save notes.txt`, where that's a text file, the menu says "The saved match can't be read." and asks "Replace the saved match?". `y` destroys the notes.
- **Retuning the computer would lose saved matches.** A file with one of its replies changed can't be read. AGENTS.md warns of this, but nothing tells players.

### What else was tried, and held

- **The built program, at 80 by 24:** a whole match at two levels; bursts of keys at both scores, on the menu and behind the questions; taking back, looking back and continuing around the swap; resizing during a question; and pastes, stray bytes and unfinished escape sequences.
- **Saved files:** empty, cut short, doubled, reformatted, random, over a megabyte, nested 400,000 deep, with impossible moves or numbers, and with a level chosen too early. Each opened or was refused at once.
- **Places to save:** good, dangling, looping and hard links, a folder, a pipe, odd and long names, and no home folder.
- **60 whole matches with random keys mixed in,** across the levels. After each step, the file held the match, the top row named its level, and the news and help fitted. The board and tallies were right whenever the pieces were at rest.
- **270 games of the computer against itself,** at every pair of levels. It always swam its last fish out as soon as it could.

## 2027-01-08, of d6dcc10

This second review looked where the first didn't, and found one small bug. The code hasn't changed, so the bug above is still open too.

### Bug: on a slow disk, keys pressed in the computer's turn make the player's next move, unseen

**Input.** Start with no file called `m`. This makes each save take a second, as it might on a busy disk or a network drive:

    strace -f -o /dev/null -e trace=fsync,fdatasync \
      -e inject=fsync,fdatasync:delay_exit=500000 tmp/main --seed 3 --save m

- As the shoal: press `f`, `a`, `c`, Right. While "The computer is moving…" shows, press Right again.
- Or as the hunter: press `s`. While "The computer is moving…" shows, press `l`, `l`.

**The right answer.** Those keys do nothing. NOTES.md says that during the computer's turn "keys that would move are ignored". So the shoal has 39 turns left and twelve fish, and the hunter has 40 turns left. That's what happens without the delay.

**What it did.** It played them after the computer's reply, in a position that the player hadn't seen. The line ABC swam again, B was caught, and 38 turns were left. The hunter lunged, and no preview was ever drawn. `u` undoes the move, but counts as a take-back.

It also happened with saves of a tenth of a second, to keys pressed late in the computer's turn. On a fast disk, at hard, only keys in about the last 6 ms got through.

### For the owner to decide

- **A held key confirms its own preview.** Holding `t` for two seconds made four strokes, and holding `l` made two lunges, with no time to read a preview.
- **"Give up this match?" can outlast its reason.** The computer still replies behind it. If that save succeeds, "Not saved" goes but the question stays, though quitting would now lose nothing.

### What else was tried, and held

All of this was in the built program.

- **36 whole matches against a separate model of README.md's rules,** at every level and starting on either side. That's 5,492 moves, with 304 rides and 94 jams, and also 6,143 previews and 3,157 refused moves. The fish on the screen, the `!` marks, the words, the tallies and the winner all agreed.
- **Saves:** matches saved by 53729ca, before the second level; 60 kills during bursts of saves; a save that hits a limit on file size; and random keys and take-backs on a slow disk. The file always held a whole match. A finished match at hard opens in about 0.2 s.
- **Starting:** the smallest and largest seeds, and home folders that are linked, relative, missing or not UTF-8. Seeds out of range, and piped input or output, are refused.
- **Terminals:** 16 colours and none, sizes from 1 by 1 to 1000 by 500, mouse reports, and function, keypad and modified keys. Four kinds of signal end the game and put the terminal back, and closing the terminal keeps the match.
- **Held keys:** picks, Esc and mouse drags don't hold up the computer's reply, and `u` and a look back stop at the start.
