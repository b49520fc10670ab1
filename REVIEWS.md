# Reviews

## 2027-01-08, of 74584ed

One bug was found.

### Bug: a new match replaces an unfinished one without asking, if the file was out of reach at the start

This takes only one copy of the program. The save is on a drive that isn't plugged in, and the player plugs it in on seeing "Not saved".

**Input**
1. `mkdir usb`, and run `tmp/main --seed 3 --save usb/match`. Press `f`, play five turns with Space, and press `q`.
2. `mv usb away`, and run the same command. The menu offers no `c`. Press `s`. A match starts with no question, and "Not saved" shows.
3. In another terminal, `mv away usb`.
4. In the game, press `t`, `t`.

**The right answer.** `usb/match` keeps the five-turn match until the player agrees to replace it. Rule 16 in NOTES.md says that a file with an unfinished match "is replaced by a new match only after I answer `y`", and README.md says that a new match asks first.

**What it did.** It never asked. "Not saved" went away, and the file held the new match's three moves in place of the old one's ten. The old match can't be got back.

### For the owner to decide

Each of these was seen, and is deliberate or not ruled out, but could cost a player something.

- **Saves in mid-match overwrite whatever is there.** One copy was left at its final scores while a second played two turns of a new match and quit. One `u` in the first erased that match, with no warning. A text file put in the save's place was overwritten too. README.md says that the last save wins.
- **Ctrl-C quits at once while "Not saved" shows,** where `q` would ask.
- **`q` doesn't ask about a finished match that isn't saved.** The result was lost, and `c` offered the turn before it. NOTES.md says so.
- **The question doesn't name the file.** With `--save notes.txt`, where that's a text file, the menu says "The saved match can't be read." and asks "Replace the saved match?". `y` destroys the notes.
- **Retuning the computer would lose saved matches.** A file with one of its replies changed can't be read. AGENTS.md warns of this, but nothing tells players.

### What else was tried, and held

- **The built program, at 80 by 24:** a whole match at two levels; bursts of keys at both scores, on the menu and behind the questions; taking back, looking back and continuing around the swap; resizing during a question; and pastes, stray bytes and unfinished escape sequences.
- **Saved files:** empty, cut short, doubled, reformatted, random, over a megabyte, nested 400,000 deep, with impossible moves or numbers, and with a level chosen too early. Each opened or was refused at once.
- **Places to save:** good, dangling, looping and hard links, a folder, a pipe, odd and long names, and no home folder.
- **60 whole matches with random keys mixed in,** across the levels. After each step, the file held the match, the top row named its level, and the news and help fitted. The board and tallies were right whenever the pieces were at rest.
- **270 games of the computer against itself,** at every pair of levels. It always swam its last fish out as soon as it could.
