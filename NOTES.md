# Notes

## Open questions
- What if the file changes while "Replace the saved match?" shows? For now, my answer is about the file as it is when I give it, since asking again would show the same words. But if a match has given way to a file that can't be read, or the other way round, `y` asks again.

## Rules that must always hold
1. Caught, escaped and swimming fish always total twelve, and a fish that's caught or has escaped stays so, unless that move is taken back.
2. A fish is caught only in the jaw square, which is where the jaw lands, and not where it starts or passes.
3. All displacement is worked out from the position before the stroke, so it never matters which fish is looked at first. There are no chains: the water carries a fish only to a square that was empty before the stroke.
4. Two fish pushed toward one square both stay put. That means any two that a stroke's water sends there. Only the wake does so, and there's no bow wave.
5. Nothing shares a square, and nothing leaves the river except a fish that swims out upstream.
6. The shoal moves one fish or one touching line, and goes farther than a square only by riding the wake, through clear water.
7. The match is fair: both games start alike, the computer plays by my rules, every game ends, and whoever got more fish through wins.
8. The hunter never turns twice running.
9. The computer plays the whole first game at the menu's level, and the whole second at the level that the scores showed when I swapped. A seed repeats the same start, and the same replies to the same moves at the same levels.
10. Typing any of my letters as capitals never changes what happens, on any screen. The one exception is the terminal's own sequences, below.
11. What a preview says of a stroke is what the news says once I've made it, and is what the stroke does.
12. The `!` marks show while the shoal chooses its move, whatever is picked.
13. However I take back, look back, quit and continue, the match is exactly what playing only my remaining moves straight through would have given, except for the take-back count.
14. Looking back never changes the match or its file.
15. No saved file, whatever it holds, crashes the game or opens a position that legal play can't reach.
16. No save replaces another unfinished match, or a file that can't be read, until I answer `y`. The one limit is a change to the file in the instant of a save.
17. Only the level that's shown at the swap counts. If it's the first game's, the match goes move for move as if I had never chosen.
18. While nothing else touches the file, a match never asks to replace its own saves.
19. A key that I press while "The computer is moving…" shows never makes my move, however slow a save is. Keys that I press once the reply shows count.

## Other rules
- The fish start in the two downstream columns, on every lane but the middle one. The hunter starts facing them, with its sail in the eighth column, in a lane that's drawn once for the match and is never along a bank.
- The river is 11 squares by 7, and a lunge is two squares.
- The jaw can't reach the four corners. A fish that hides in one doesn't get through.
- Night falls after 40 turns, and fish that are still swimming didn't get through. A game also ends as soon as no fish is swimming.
- Equal numbers of escapes are a draw, however many fish were caught.
- A line runs along or across the river, never diagonally. It may be any length, or part of a longer line, and one blocked fish holds up all of it.
- A ride is a move that the shoal chooses. It's always three squares, unless it leaves the river sooner.
- The water never carries a fish out of the river, even at the upstream end.
- A refused move says why, and doesn't use up the turn.
- Picked fish stay picked for as long as they're a line. Esc drops them, or a previewed stroke.
- The help lines show small letters.
- Alt and a key acts as Esc and then that key.
- Bytes that spell one of the terminal's own sequences are read as that, and not as letters. So Esc, `O` and `A` within 50 ms are the Up arrow, and Esc, `P` and a digit begin a reply. The game doesn't use O or P.
- During the computer's turn, fish can be picked, but keys that would move are ignored, and so are the scores' keys. That lasts until the screen shows that the turn is over, by a reply or by `u`, which it does about 10 ms after the save.
- The computer swims its last fish out as soon as one move can do it.
- A `!` goes by the jaw's reach alone, so it shows even where another fish would block that stroke. The marks are hidden for the quarter of a second in which a move glides.
- The news shows the last two moves, or only the last once the game is over.
- Each `u` that works counts as one move taken back, with or without a reply. The count stops at 4,294,967,295, which only an edited file can reach. "Nothing to take back." leaves a pick or a preview as it was.
- Looking back draws each board as play did, so it has the `!` marks in the game where I led the shoal.
- Like the other keys of play, `u` and `v` do nothing behind the rules page or a question.
- Each change of the next game's level is saved, so the choice outlasts quitting and continuing, as it does a look back.
- Reopening the first game with `u` drops that choice, so the next scores name the first game's level again.
- In a look back, the top row names the level of the game that I'm looking at. The menu's `c` names the level of the game that it would continue, which is the first until the swap.
- A saved match is legally played only if each of the computer's moves is the one that its seed and that game's level give, and no other level was chosen before the first game was over.
- Anything but an ordinary file of at most a megabyte can't be read. A whole match takes under 10 KB.
- The file is read when the menu opens, and again at `s`, `f` or `c` and before every save, in case another copy has saved since.
- A file has changed if its bytes have. If those can't be had, its size, time and identity decide.
- The question shows the path as I gave it, with � for any control character. It's cut only if it's wider than 76 columns.
- A `y` stands if its save fails, and an `n` stands while the drive is unplugged.
- A save that fails after it has replaced the file still counts as this match's own.
- If the disk won't give back a file that could be this match's own save, "Not saved" shows, and nothing is asked or written. It could be if it's the same size, or if the disk won't say.
- "Replace the saved match?" waits until "Give up this match?" is answered, and `q` does nothing behind it. It goes away by itself if a reply's save goes ahead.
- A match is unfinished until its second game is over. A finished one is replaced without asking.
- Continuing and quitting don't write the file.
- With no home folder and no `--save`, there's no saved match, and every save fails.
- "Not saved" shows on every screen, even the menu, which offers what the file really holds. Continuing from that file clears it. Quitting a finished match never asks.
