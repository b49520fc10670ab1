# Notes

## Rules that must always hold
1. Caught, escaped and swimming fish always total twelve, and a fish that's caught or has escaped stays so, unless that move is taken back.
2. A fish is caught only in the jaw square, which is where the jaw lands, and not where it starts or passes.
3. All displacement is worked out from the position before the stroke, so it never matters which fish is looked at first. The water carries a fish only to a square that was empty then, and any two fish that it sends toward one square both stay put, which only happens in the wake.
4. Nothing shares a square, and nothing leaves the river except a fish that swims out upstream. The water never carries one out.
5. The shoal moves one fish or one touching line, and goes farther than a square only by riding the wake, through clear water.
6. The hunter never turns twice running.
7. The match is fair: both games start alike, the computer plays by my rules, every game ends, and whoever got more fish through wins.
8. The computer plays the whole first game at the menu's level, and the whole second at the level that the scores showed when I swapped. No earlier choice there counts.
9. The seed, my side, those two levels and my remaining moves decide the whole match. However I take back, choose levels, look back, quit and continue, it's exactly what playing straight through would have given, except for the take-back count.
10. Looking back never changes the match or its file.
11. Typing any of my letters as capitals never changes what happens, on any screen. The one exception is the terminal's own sequences, below.
12. What a preview says of a stroke is what the news says once I've made it, and is what the stroke does.
13. The `!` marks show while the shoal chooses its move, whatever is picked.
14. No saved file, whatever it holds, crashes the game or opens a position that legal play can't reach.
15. No save replaces another unfinished match, or a file that can't be read, until I answer `y`. The one limit is a change to the file in the instant of a save. While nothing else touches the file, a match never asks to replace its own saves.
16. A key that I press while "The computer is moving…" shows never makes my move, however slow a save is. Keys that I press once the reply shows count.

## Other rules

### The game
- The fish start in the two downstream columns, on every lane but the middle one. The hunter starts facing them, with its sail in the eighth column, in a lane that's drawn once for the match and is never along a bank.
- A line runs along or across the river, never diagonally. It may be any length, or part of a longer line, and one blocked fish holds up all of it.
- A ride is shorter than three squares only if it leaves the river sooner.
- The computer swims its last fish out as soon as one move can do it.

### The keys and the screen
- Picked fish stay picked for as long as they're a line.
- Alt and a key acts as Esc and then that key.
- Bytes that spell one of the terminal's own sequences are read as that, and not as letters. So Esc, `O` and `A` within 50 ms are the Up arrow, and Esc, `P` and a digit begin a reply. The game doesn't use O or P.
- The keys of play, including `u` and `v`, do nothing behind the rules page or a question.
- The scores' keys are ignored during the computer's turn. Whether a reply or `u` ends that turn, it lasts until the screen shows that it's over, about 10 ms after the save.
- A `!` goes by the jaw's reach alone, so it shows even where another fish would block that stroke. The marks are hidden for the quarter of a second in which a move glides.
- Looking back draws each board as play did, so it has the `!` marks in the game where I led the shoal.
- The news shows the last two moves, or only the last once the game is over.
- Each `u` that works drops any pick or preview, and counts as one move taken back, with or without a reply. Otherwise it only says "Nothing to take back."

### The levels
- The top row names the level of the game that's on the screen, in a look back too.
- The first game's scores name the next game's level, which is the first game's until I choose another. I can choose as often as I like, and reopening the first game with `u` drops the choice.
- The menu's `c` names the level of the game that it would continue, which is the first until the swap.

### Saving
- The match is saved when it starts, and after every move, swap, take-back and change of the next game's level. Continuing and quitting don't write the file.
- The file is read when the menu opens, and again at `s`, `f` or `c` and before every save, in case another copy has saved since.
- A save goes ahead unasked only if the file is missing, holds a finished match, or is still as this match last saved it, was continued from it, or had my `y` to replace it. A match is finished once its second game is over.
- A file has changed if its bytes have. If those can't be had, its size, time and identity decide.
- A save replaces the whole file at once, so if two copies save at the same instant, the last wins, whole.
- A save that fails after it has replaced the file still counts as this match's own.
- If the disk won't give back a file that could be this match's own save, "Not saved" shows, and nothing is asked or written. It could be if it's the same size, or if the disk won't say.
- With no home folder and no `--save`, there's no saved match, and every save fails.
- Once a save has failed or been held back, "Not saved" shows until one succeeds, or I continue from the file. It shows on every screen, even the menu, which offers what the file really holds.
- `q` asks "Give up this match?" only while "Not saved" shows in an unfinished match.

### "Replace the saved match?"
- The question shows the path as I gave it, with � for any control character. If that's wider than 76 columns, it shows as much of the end as fits. It adds "This file may not be a saved match." if the file can't be read.
- `y` saves my match as it now stands. `n` or Esc keeps the file, and play goes on unsaved, with no more questions unless the file changes. On the menu, they keep the file and start no match.
- If the file changes while the question shows, my answer is about the file as it is when I give it. But if a match has given way to a file that can't be read, or the other way round, `y` asks again.
- A `y` stands if its save fails, and an `n` stands while the drive is unplugged.
- The question waits until "Give up this match?" is answered, and `q` does nothing behind it. It goes away by itself if a reply's save goes ahead.

### Opening a saved match
- A saved match is legally played only if each of the computer's moves is the one that its seed and that game's level give, and no other level was chosen before the first game was over.
- Anything but an ordinary file of at most a megabyte can't be read. A whole match takes under 10 KB.
