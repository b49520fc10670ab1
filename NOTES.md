# Notes

## Open questions
SPEC.md is a short brief. These are the readings that were chosen where it could go another way.

- **May a fish be carried to a square that another is leaving?** No. "Worked out from the position before the stroke" is taken to mean that the square had to be empty before the stroke, so there are no chains.
- **Is "the jaw square" where the jaw starts, passes or lands?** Where it lands. A fish that would end up under the sail or the tail makes the stroke illegal.
- **What is riding the wake?** A move that the shoal chooses: three squares upstream, for a fish in the wake or a line that has one. The pull alone could never carry a fish out of the river.
- **What if neither side makes progress?** Night falls after 40 turns, and fish that are still swimming didn't get through.
- **Should fish that are pushed aside ever jam?** They can't: each flank square flows straight out, to a square of its own. So "two fish pushed toward one square" only happens to fish that the wake pulls. The alternative is a bow wave, or flank flows that meet.

## Rules that must always hold
1. Caught, escaped and swimming fish always total twelve, and a fish that's caught or has escaped stays so.
2. A fish is caught only in the square where the jaw lands.
3. All displacement is worked out from the position before the stroke, so it never matters which fish is looked at first.
4. Two fish pushed toward one square both stay put.
5. Nothing shares a square, and nothing leaves the river except a fish that swims out upstream.
6. The shoal moves one fish or one touching line, and goes farther than a square only by riding the wake, through clear water.
7. The match is fair: both games start alike, the computer plays by my rules, every game ends, and whoever got more fish through wins.
8. The hunter never turns twice running.
9. The computer plays at the chosen level, and a seed repeats the same start and the same replies to the same moves.
10. Typing any of my letters as capitals never changes what happens, on any screen.

## Other rules
- The fish start in the two downstream columns, on every lane but the middle one. The hunter starts facing them, with its sail in the eighth column, in a lane that's drawn once for the match and is never along a bank.
- A game also ends as soon as no fish is swimming.
- Equal numbers of escapes are a draw, however many fish were caught.
- A line runs along or across the river, never diagonally. It may be any length, or part of a longer line, and one blocked fish holds up all of it.
- A ride is always three squares, unless it leaves the river sooner.
- The water never carries a fish out of the river, even at the upstream end.
- A refused move says why, and doesn't use up the turn. A move that's made can't be undone.
- Picked fish stay picked for as long as they're a line. Esc drops them, or a previewed stroke.
- The help lines show small letters.
- Alt and a key acts as Esc and then that key.
- Bytes that spell one of the terminal's own sequences are read as that, and not as letters. So Esc, `O` and `A` within 50 ms are the Up arrow, and Esc, `P` and a digit begin a reply. The game doesn't use O or P.
- During the computer's turn, fish can be picked, but keys that would move are ignored.
- The computer swims its last fish out as soon as one move can do it.
- A `!` goes by the jaw's reach alone, so it shows even where another fish would block that stroke.
- Quitting in the middle of a match asks first. Nothing is saved.
