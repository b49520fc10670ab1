// What a terminal sends for the game's keys.
import ../game { Game, Move }
import ../river { Direction, Square }

pub const right = "\x1b[C"
pub const left = "\x1b[D"
pub const up = "\x1b[A"
pub const down = "\x1b[B"

// The arrow keys, clockwise around the screen.
const arrows: [(Direction, Str); 4] = [
  (:upstream, right),
  (:south, down),
  (:downstream, left),
  (:north, up),
]

pub fn arrow(direction: Direction, quarter_turns: Int = 0) -> Str {
  at = arrows.find_where(key => key.0 == direction) else panic("every direction has a key")
  arrows[(at + quarter_turns) % 4].1
}

pub fn letter_at(game: Game, square: Square) -> Char {
  id = game.shoal.fish.find(:swimming(square)) else panic("there's no fish there")
  "ABCDEFGHIJKL".char_list()[id]
}

// What README.md says to type for this move.
pub fn keys_for(game: Game, move: Move) -> Text {
  facing = game.hunter.facing
  match move {
    :wait => " "
    :swim(line, swim) => {
      key = if swim is :ride { "r" } else { arrow(swim.direction) }
      "{letter_at(game, line.first)}{letter_at(game, line.last)}{key}"
    }
    :stroke(:paddle) => "{arrow(facing)}\r"
    :stroke(:turn_right) => "{arrow(facing, 1)}\r"
    :stroke(:back) => "{arrow(facing, 2)}\r"
    :stroke(:turn_left) => "{arrow(facing, 3)}\r"
    :stroke(:lunge) => "ll"
    :stroke(:thrash) => "tt"
  }
}
