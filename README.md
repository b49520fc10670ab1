# Spinosaurus and the Shoal

A hunting game for the terminal. Twelve sawfish try to get upstream past a spinosaurus, whose every stroke shoves the water and the fish in it. Play one side against the computer, then swap. Whoever got more fish through wins.

    stet build
    tmp/main              # needs a terminal of at least 80 by 24
    tmp/main --seed 3     # repeats the same start, and the same replies to the same moves
    tmp/main --save FILE  # keeps the match there, and not in ~/.spinosaurus-match

On the menu, `s` starts as the spinosaurus, `f` starts as the fish, `c` continues a saved match, and `1` to `3` set the computer's level. `?` shows the rules and `q` quits. On every screen, a capital does what its small letter does, so Caps Lock can stay on.

## How to play

The river is 11 squares long and 7 wide, and upstream is to the right. In each turn the shoal moves, and then the hunter makes a stroke. Night falls after 40 turns.

**The shoal** moves one fish, or one straight line of touching fish, by a square. Type a fish's letter, or the letters at both ends of a line, and then an arrow. Space waits. If one of those fish is in the wake (`~`), `r` rides them all three squares upstream, through clear water. A fish that leaves by the right edge is safe. `!` marks the squares that the jaw threatens.

**The hunter** steers with the arrows. The way that it faces paddles a square, the opposite way backs up, and the other two turn it about its sail. It can't turn twice running. `l` lunges two squares and `t` thrashes in place. The first press shows what a stroke would do, and a second press, or Enter, makes it. A held key counts as many presses, so it can confirm its own preview. A fish is caught only where the jaw lands. One that would be left under the sail or the tail blocks the stroke. The jaw can't reach the river's four corners, but a fish that hides in one doesn't get through.

**While "The computer is moving…" shows,** you can pick fish, but keys that would move do nothing, however slow your disk is.

**Every stroke moves the water** like this, from where the hunter lay before it:

    ↘  ↘  ↘   ↑    ↑    ↑
    →  →  →  tail sail jaw
    ↗  ↗  ↗   ↓    ↓    ↓

Two fish sent toward one square both stay put. So does a fish that's sent out of the river, into the hunter, or to a square that held a fish before the stroke.

## A level for each game

When the first game is over, the scores say "Next game: normal (1-3 to change)", naming the level that you've just played at. There, `1`, `2` and `3` choose easy, normal and hard, as often as you like, and `s` starts the second game at the level shown. The top row names the level of the game that's on the screen.

The choice is for this match alone, and the winner is decided the same way whatever the levels were. Reopening the first game with `u` drops the choice.

## Take back, look back and continue

- `u` takes back your last move and any reply, as far as your first move of this game. It reopens a game that's over. The same move gets the same reply again. The scores count your take-backs, which don't affect who wins.
- `v` looks back through both games. Left and Right step, and Up and Down jump to the previous and next catch or escape. Esc or `v` returns to play.
- The match is saved when it starts, and after every move, swap, take-back and change of level. `c` continues it at its own levels, with the replies that it would have got anyway. A version whose computer plays differently can't open older matches.
- A save goes ahead unasked only if the file is missing, holds a finished match, or is still as this match last saved it, was continued from it, or had your `y` to replace it. Otherwise "Not saved" shows, and the game asks "Replace the saved match?" It shows the file's path, or as much of its end as fits, and adds "This file may not be a saved match." if it can't be read. `y` saves your match as it now stands. `n` or Esc keeps the file, and play goes on unsaved, with no more questions unless the file changes. On the menu, they keep the file and start no match.
- The file is checked as each save begins. So if two copies save at the same instant, the last may still win, whole. On a slow disk that instant is longer, and whatever else is put in the file during it is lost too.
- If a save fails, play goes on, and "Not saved" shows until one succeeds. Only then does quitting in mid-match ask first.

## What's proved

These hold for every position and every move. Unless it says so, a proof doesn't rule out a panic.

**The fish**
- Caught, escaped and swimming fish total twelve. No move brings back a fish that's caught or has escaped.
- A fish is caught when the jaw lands on it, and in no other way.
- A stroke moves a fish only along the flow from before the stroke, to a square that was empty then. It does move it if nothing is in the way and no other fish is sent there.
- Two fish pushed toward one square both stay put, and neither is caught.
- No fish shares a square with another, or with the hunter.
- A swim moves just one fish or one touching line, all alike, and farther than a square only from the wake. Swimming off the upstream end is the only way to escape.
- A ride goes three squares upstream, and never passes through the hunter or a fish that stays behind.

**The hunter**
- Its jaw, body and wake, and the flow around it, are as in the diagram above, whichever way it faces.
- Each stroke takes it where "How to play" says, and all of it stays in the river.
- It never turns twice running.
- Its sail starts off the river's outermost squares, and no stroke takes it onto one. So its jaw never reaches a corner.

**A game**
- It starts with twelve fish at the downstream end, the hunter facing them, and 40 turns to go.
- The sides alternate, the side to move always has a legal move, and every move brings the night closer.
- A move is refused exactly when it breaks a rule.
- It's over exactly when night has fallen or no fish is swimming, and no move is accepted after that.

**A match**
- Both games start from the same position, with the sides swapped. The swap keeps the first game's result for whoever led those fish.
- Playing a move changes neither that result, nor the sides, nor the starting lane.
- It has a result exactly when its second game is over, and the higher number of escapes wins.
- The first game has the side and the level that you started with. The second has the last level that you chose at the scores, or the first game's if you chose none. Reopening the first game drops that choice.
- The second game's level can only be chosen between the games. Choosing it changes no position, and leaves the menu's level as it was.
- A game's level never changes, and the computer's search is given that level on every move. The search always ends, has a move to consider until the game is over, and chooses a legal one.
- Apart from the swap and a take-back, each action of yours or the computer's makes at most one move, under the same rules. You can't move for the computer.
- In your turn, a legal move is accepted. A refused one leaves a notice, and doesn't use up the turn. That the fish you've picked are recognized as a line is only tested.
- However the computer's turn ends, a hold begins, and no key makes your move in that turn or during the hold. That the screen shows the computer's turn during the hold, and that it lasts just until the waiting keys have been handled, is only tested, on a simulated disk that takes up to two seconds a save.
- Your swim moves every fish that's picked, and no other.
- Picking fish, dropping them, or swimming with none picked never uses up the turn.
- You never make a stroke that wasn't being previewed. Confirming one gives exactly the previewed position, and never panics.
- A preview and the news of that stroke get the same words, worked out from the real positions before and after it. That those words are right is only tested.
- While your shoal chooses its move, no pick or notice switches off the `!` marks. Drawing them is only tested.

**Remembering it**
- Every position of a match follows from the one before by a legal move or the swap, back to the start. That includes a match that's opened from any file at all.
- The same side, levels, seed and moves of yours always give the same positions, replies and news. Moves that you took back, and levels that you chose and then changed, make no difference.
- A take-back returns to just before your last move of this game, with nothing picked or previewed, and adds one to the count, up to 4,294,967,295. If you have no such move, it only leaves a notice.
- Looking back changes nothing in the match, and never writes its file.
- If what the game saved opens, it's the same match, with the same history, levels and take-back count. That it does open, and that `c` then carries on from it, is only tested.
- Whatever a file holds, working out its match always ends. That can only panic by running out of stack, or in the computer's search, which only gets legal positions.
- If `s` or `f` finds an unfinished match or a file that can't be read, it asks, and writes nothing.
- A save writes only if it has just found the file missing, holding a finished match, holding what's on record as this match's own, or holding what you're on record as agreeing to replace. No save records an agreement, or carries one over to a different file. Choosing to keep the file writes nothing.
- A save that finds what's on record as this match's own leaves no question. That the right things are put on record is only tested.

The compiler also checks that only `main` draws from the system's random numbers, that only one module uses files, that only one asks it to write, and that every key is listened for through the one module that ignores case.

## What's checked as it runs

The program panics if the computer is asked to move out of turn, or the sides are swapped at any time but the end of the first game. Indexes and arithmetic that the compiler couldn't prove safe are checked too, mostly in the drawing and the computer's search.

## What's only tested

The proofs stop at the actions, such as "swim upstream", and at the position that they lead to.

- Which key is which action, which fish your letters pick, and which squares lie between a line's two ends.
- That a capital does what its small letter does. Tests try the whole alphabet on every screen.
- That the screen shows the true position, marks, scores and winner, and that a notice gives the right reason. Tests type whole matches and read the screen after every turn. One script plays a turn in the built program.
- That the top row, the scores and the menu name the right levels, and that the choice fits below the longest news.
- That a match at one level gets the same replies as in earlier versions.
- That a stroke's words name the right fish and what happens to them, and fit on the screen. Tests preview and make every legal stroke in whole games.
- That the `!` marks appear on the right squares once a move has glided to rest. Tests read them after each pick in whole games.
- That `--seed` repeats a match, and that the hunter's lane varies between matches.
- How well the computer plays, and how far each level looks ahead. It's proved to score swimming its last fish out above leaving any in the river, but that it then does so is only tested.
- What a look back shows, and where its keys lead. Tests step and jump through whole matches.
- That every change is saved, what the menu says of the file, when "Not saved" shows, when the two questions are asked, what they say and what their answers do. Tests compare each save with a model of the rule, while the file is changed and the disk fails. They also play whole matches with random take-backs, looks back and restarts, and compare them with playing straight through.
- Reading and writing the file itself. Tests run the program on a simulated disk, with kills, power cuts, failures, slow saves and two copies at once.
- That nothing else panics.

Random games are also compared with a separate, plain version of the rules.
