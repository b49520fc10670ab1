// The spinosaurus: where its body lies, where each stroke takes it, and how it moves the water.
import ./river { Direction, Point, Square, left_of, right_of }

pub type Stroke = paddle | lunge | turn_left | turn_right | back | thrash

pub fn Stroke.is_turn(self) -> Bool { self is :turn_left | :turn_right }

// The sail is the middle square, with the jaw in front of it and the tail behind.
pub data Hunter { sail: Square, facing: Direction, has_just_turned: Bool = false }
  where fits(sail, facing)

pub fn fits(sail: Square, facing: Direction) -> Bool {
  sail.step(facing) is not none and sail.step(facing, -1) is not none
}

// The point that's so far ahead of the sail, and so far to its right.
pub spec fn Hunter.at(self, ahead: Int, right: Int) -> Point {
  @sail.point().moved(@facing, ahead, right)
}

// The jaw, the sail and the tail are all in the river.
pub proof fn body_is_in_river(hunter: Hunter) {
  claim every ahead in -1..=1 { hunter.at(ahead, 0).is_in_river() }
}

pub fn Hunter.jaw(self) -> Square {
  claim result.point() == @at(1, 0)

  @sail.step(@facing) else panic("a hunter fits in the river")
}

fn Hunter.ahead(self, square: Square) -> Int { @sail.offset_to(square, @facing) }
fn Hunter.leftward(self, square: Square) -> Int { @sail.offset_to(square, left_of(@facing)) }

pub fn Hunter.covers(self, square: Square) -> Bool {
  claim result == any ahead in -1..=1 { square.point() == @at(ahead, 0) }

  -1 <= @ahead(square) <= 1 and @leftward(square) == 0
}

pub fn Hunter.is_beside(self, square: Square) -> Bool {
  claim result == any ahead in -1..=1 {
    square.point() == @at(ahead, -1) or square.point() == @at(ahead, 1)
  }

  -1 <= @ahead(square) <= 1 and @leftward(square).abs() == 1
}

// The wake is the block of three squares by three behind the tail.
pub fn Hunter.has_in_wake(self, square: Square) -> Bool {
  claim result == any ahead in -4..=-2 {
    any right in -1..=1 { square.point() == @at(ahead, right) }
  }

  -4 <= @ahead(square) <= -2 and -1 <= @leftward(square) <= 1
}

// Where the next stroke, whichever it is, sends the water in this square. Returns none if that
// water is still, or is driven against the edge of the river.
pub fn Hunter.flow(self, from: Square) -> Square? {
  // Water beside the body goes one square straight out.
  claim every ahead in -1..=1 {
    every right in [-1, 1] {
      if from.point() == @at(ahead, right) { @at(ahead, 2 * right).is_found_as(result) }
    }
  }

  // Water in the wake goes one square forward, and onto the line behind the tail.
  claim every ahead in -4..=-2 {
    every right in -1..=1 {
      if from.point() == @at(ahead, right) {
        result is some(to) and to.point() == @at(ahead + 1, 0)
      }
    }
  }

  claim if not @is_beside(from) and not @has_in_wake(from) { result is none }

  if @is_beside(from) {
    from.step(if @leftward(from) > 0 { left_of(@facing) } else { right_of(@facing) })
  } else if @has_in_wake(from) {
    (try from.step(@facing)).step(right_of(@facing), @leftward(from))
  } else {
    none
  }
}

// The hunter turns slowly: a quarter at a time, and never twice running.
pub fn Hunter.is_too_slow_for(self, stroke: Stroke) -> Bool {
  stroke.is_turn() and @has_just_turned
}

// Where a stroke takes a part of the body, which is 1 for the jaw, 0 for the sail or -1 for the
// tail.
pub spec fn Hunter.landing(self, stroke: Stroke, part: Int) -> Point {
  match stroke {
    :paddle => @at(part + 1, 0)
    :lunge => @at(part + 2, 0)
    :back => @at(part - 1, 0)
    :turn_left => @at(0, -part)
    :turn_right => @at(0, part)
    :thrash => @at(part, 0)
  }
}

// Returns none if the stroke would take any of the body out of the river.
pub fn Hunter.after(self, stroke: Stroke) -> Hunter? {
  claim (result is not none) == every part in -1..=1 { @landing(stroke, part).is_in_river() }
  claim if result is some(moved) {
    every part in -1..=1 { moved.at(part, 0) == @landing(stroke, part) }
  }

  claim if result is some(moved) { moved.has_just_turned == (moved.facing != @facing) }

  (sail, facing) = match stroke {
    :paddle => (try @sail.step(@facing), @facing)
    :lunge => (try @sail.step(@facing, 2), @facing)
    :back => (try @sail.step(@facing, -1), @facing)
    :turn_left => (@sail, left_of(@facing))
    :turn_right => (@sail, right_of(@facing))
    :thrash => (@sail, @facing)
  }

  if not fits(sail, facing) { return none }
  Hunter { sail, facing, has_just_turned: stroke.is_turn() }
}
