// A move is shown over a few frames, so that the eye can follow what the water did.
import ./game { Game }

pub const frames = 6

// `from` is the position before the move.
pub data Glide { from: Game, frame: Int = 1 }

// Returns none once everything has arrived.
pub fn Glide.next(self) -> Glide? {
  if @frame + 1 < frames { Glide { ..self, frame: @frame + 1 } } else { none }
}

pub fn Glide.between(self, start: (Int, Int), end: (Int, Int)) -> (Int, Int) {
  (@part_way(start.0, end.0), @part_way(start.1, end.1))
}

// Rounds to the nearest character.
fn Glide.part_way(self, start: Int, end: Int) -> Int {
  (start * (frames - @frame) + end * @frame + frames / 2) / frames
}

expect Glide { from: Game.new(3), frame: 3 }.between((14, 1), (0, 3)) == (7, 2)
