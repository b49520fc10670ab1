# Spinosaurus and the Shoal

This is a hunting game for the terminal. Twelve sawfish try to get upstream past a spinosaurus, whose every stroke shoves the water and the fish in it. You play one side against the computer, and then swap. Whoever gets more fish through wins the match, and equal numbers are a draw.

## Try it

You need a terminal of at least 80 by 24.

    stet build
    rm -f tmp/example
    tmp/main --seed 3 --save tmp/example

Press `f` to lead the fish, `a` and `c` to pick the line from A to C, and Right to swim. The computer replies, and below the river the screen says:

    The line ABC swims upstream.
    The spinosaurus lunges.

    Swim with the arrows, or pick other fish. The jaw threatens the ! squares.

Press `?` for the rules, or `q` to quit. Caps Lock makes no difference to any key.

You can leave out both options. `--seed` repeats the same start, and the same replies to the same moves. `--save` keeps the match in that file instead of `~/.spinosaurus-match`.

## How to play a match

On the menu, `1`, `2` and `3` set the computer's level to easy, normal or hard. Then `s` starts you as the spinosaurus, and `f` as the fish.

The river is 11 squares long and 7 wide, and upstream is to the right. In each turn the shoal moves, and then the hunter makes a stroke. If your move is refused, the screen says why, and it's still your turn. A game ends when no fish is swimming, or when night falls after 40 turns.

**The shoal** moves one fish, or one straight line of touching fish, by a square. Type a fish's letter, or the letters at both ends of a line, and then an arrow. Esc drops your pick, and Space waits. If a picked fish is in the wake (`~`), `r` rides them all three squares upstream, through clear water. A fish gets through only by leaving at the right edge. The squares that the jaw threatens are marked with `!`.

**The hunter** steers with the arrows. The way that it faces paddles a square, the opposite way backs up, and the other two turn it about its sail. It can't turn twice running. `l` lunges two squares, and `t` thrashes in place. The first press previews a stroke. A second press or Enter makes it, and Esc drops it. A held key counts as many presses, so it can confirm its own preview.

A fish is caught only where the jaw lands, and the jaw can't reach the river's corners. A fish that would be left under the sail or the tail blocks the stroke.

**Every stroke moves the water** like this, from where the hunter lay before it:

    ↘  ↘  ↘   ↑    ↑    ↑
    →  →  →  tail sail jaw
    ↗  ↗  ↗   ↓    ↓    ↓

Two fish sent toward one square both stay put. So does a fish that's sent out of the river, into the hunter, or to a square that held a fish before the stroke.

**While the computer is moving,** you can pick fish, but keys that would move do nothing.

**After the first game,** `1` to `3` choose the level of this match's second game, and `s` swaps sides to start it. After the second, `n` returns to the menu.

### Take back, look back and continue

- `u` takes back your last move and any reply, as far as your first move of this game. It can reopen a game that's over. The scores count your take-backs, which don't affect who wins.
- `v` looks back through both games. Left and Right step, Up and Down jump to the previous and next catch or escape, and Esc or `v` returns to play.
- `c` on the menu continues your match, which is saved as you play. A version whose computer plays differently can't open older matches.

The game asks before it saves over another unfinished match, or a file that it can't read. If you say no, or a save fails, play goes on and "Not saved" shows. The file is checked only as a save begins, so whatever else is put there during that save is lost, even another copy's match. That moment is longer on a slow disk. [NOTES.md](NOTES.md) has the fine points.

## What's proved

The compiler proves these for every position and every move. The proofs start from an action, such as "swim upstream", and stop at the position that it leads to. Unless it says so, a proof doesn't rule out a panic, which is the program failing one of its own checks.

- **The fish** that are caught, escaped and swimming total twelve, and no move brings one back. They swim, ride, escape, drift with the water and are caught just as described above. Nothing shares a square.
- **The hunter** moves, and moves the water, as described above. It stays in the river, never turns twice running, and never reaches a corner with its jaw.
- **A game** alternates between the sides, and ends exactly as described above. Until then there's always a legal move, and a move is refused exactly when it breaks a rule.
- **A match** has two games from the same start, with the sides swapped, and the higher number of escapes wins. Each game keeps the level that you chose for it. The computer's search always ends, and chooses a legal move.
- **Your moves** are made one at a time, and never for the computer. A legal one is accepted, and neither a refused one nor a pick uses up your turn. A swim moves exactly the fish that are picked, and no pick switches off the `!` marks.
- **No key makes your move** in the computer's turn, or in the short wait that follows it. That the wait is long enough is only tested.
- **Your stroke** is always previewed first. Confirming it gives exactly the previewed position and words, and never panics.
- **A take-back** returns to just before your last move of this game, and is counted, up to 4,294,967,295. The same side, levels, seed and remaining moves always give the same match. Looking back changes neither the match nor its file.
- **Any file** opens only to a match that legal play can reach. Working that match out always ends, and can only panic by running out of stack or in the computer's search. If a saved match opens, it's the one that was saved. That it does open is only tested.
- **A save** goes ahead only if it has just found no file, a finished match, what the game remembers as this match's own, or the very file that it remembers you agreeing to replace. That it remembers the right things is only tested. A new match asks before it replaces an unfinished one or a file that can't be read, and saying no writes nothing.

The compiler also checks that the system's random numbers, the file and the keys are each reached through just one part of the program.

Some things are checked as the game runs instead. It panics if the computer is asked to move out of turn, if the sides are swapped at the wrong time, or if an index or a sum that wasn't proved safe goes out of range.

## What's only tested

- **The keys** are tested for which action each one is, which fish and lines your letters pick, and that capitals do the same on every screen.
- **The screen** is read after every turn of whole matches. That tests the position, marks, levels, scores and winner that it shows, the words of previews, news and refusals, and the look back. One script also plays a turn in the built program.
- **The computer's turn** stays on the screen until the keys that you pressed in it have been handled. That's tested on a simulated disk that takes up to two seconds a save.
- **The computer's play** is tested for its strength, how far each level looks ahead, and that it replies as earlier versions did. It's proved to prefer swimming its last fish out, but that it then does so is only tested.
- **The seed** is tested to repeat a match, and the hunter's starting lane to vary between matches.
- **Saving and continuing** are compared with a plain model of the rules, and with playing straight through. That tests that every change is saved, what the menu offers, when "Not saved" shows, and the questions and their answers. Reading and writing are tested on a simulated disk, with kills, power cuts, failures and two copies at once.
- **Random games** are compared with a separate, plain version of the rules. That nothing else panics is only tested too.
