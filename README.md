# Spinosaurus and the Shoal

A hunting game for the terminal. Twelve sawfish try to get upstream past a spinosaurus, whose every stroke shoves the water and the fish in it. Play one side against the computer, then swap. Whoever got more fish through wins.

    stet build
    tmp/main              # needs a terminal of at least 80 by 24
    tmp/main --seed 3     # repeats the same start, and the same replies to the same moves

On the menu, `s` starts as the spinosaurus, `f` starts as the fish, and `1` to `3` set the computer's level. `?` shows the rules and `q` quits.

## How to play

The river is 11 squares long and 7 wide, and upstream is to the right. In each turn the shoal moves, and then the hunter makes a stroke. Night falls after 40 turns.

**The shoal** moves one fish, or one straight line of touching fish, by a square. Type a fish's letter, or the letters at both ends of a line, and then an arrow. Space waits. If one of those fish is in the wake (`~`), `r` rides them all three squares upstream, through clear water. A fish that leaves by the right edge is safe. `!` marks the squares that the jaw threatens.

**The hunter** steers with the arrows. The way that it faces paddles a square, the opposite way backs up, and the other two turn it about its sail. It can't turn twice running. `l` lunges two squares and `t` thrashes in place. The first press shows what a stroke would do, and a second press, or Enter, makes it. A fish is caught only where the jaw lands. One that would be left under the sail or the tail blocks the stroke.

**Every stroke moves the water** like this, from where the hunter lay before it:

    ↘  ↘  ↘   ↑    ↑    ↑
    →  →  →  tail sail jaw
    ↗  ↗  ↗   ↓    ↓    ↓

Two fish sent toward one square both stay put. So does a fish that's sent out of the river, into the hunter, or to a square that held a fish before the stroke.

## What's proved

For every position and every move:

- Caught, escaped and swimming fish total twelve. A fish that's caught or has escaped stays so.
- A fish is caught when the jaw lands on it, and in no other way.
- A stroke moves a fish only along the flow from before the stroke, to a square that was empty then. It does move it if nothing is in the way and no other fish is sent there.
- Two fish pushed toward one square both stay put, though the jaw can still catch one where it is.
- No fish shares a square with another, or with the hunter.
- A swim moves just one fish or one touching line, all alike, and farther than a square only from the wake. Swimming off the upstream end is the only way to escape.
- The sides alternate, the side to move always has a legal move, and every move brings the night closer.
- A match has a result exactly when its second game is over, and the higher number of escapes wins.

## What's only tested

- Which squares make up the jaw, the body and the wake, where each stroke takes the hunter, its slow turning, and exactly which moves are refused. Random games are compared with a separate, plain version of the rules.
- That both games of a match start alike.
- The computer's play. Its moves also go through the same check as yours, at run time.
- The screen and the keys, and that nothing panics. One script plays a turn in the built program.
