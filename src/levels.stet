// The computer's level in each game of a match.
import ./computer { Level }

pub data Levels { first: Level, second: Level }

// The second game is at the first game's level, unless another was chosen.
pub fn Levels.new(first: Level, other_choice: Level? = none) -> Levels {
  Levels { first, second: other_choice else first }
}

// Choosing the first game's level again is the same as never choosing.
pub fn Levels.other_choice(self) -> Level? {
  claim (result else @first) == @second

  if @second == @first { none } else { @second }
}

pub fn Levels.of_game(self, game_number: Int) -> Level {
  if game_number == 1 { @first } else { @second }
}
