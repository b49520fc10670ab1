// How the fish move by themselves: singly or as a touching line.
import ./hunter { Hunter }
import ./river { Direction, Distance, Square }
import ./shoal { Fish, Shoal, size }

// The squares from `first` to `last`, which runs upstream or south. They're equal for one fish.
pub data Line { first: Square, last: Square }

pub table Swim | direction: Direction | distance: Distance {
  upstream     | :upstream            | 1
  north        | :north               | 1
  south        | :south               | 1
  downstream   | :downstream          | 1
  ride         | :upstream            | 3
}

pub type SwimRefusal = not_a_line | no_wake | out_of_river | blocked

pub fn Line.has(self, square: Square) -> Bool {
  @first.column <= square.column <= @last.column and @first.lane <= square.lane <= @last.lane
}

// Whether it's straight, with a fish on every square.
pub fn Line.is_touching(self, shoal: Shoal) -> Bool {
  claim if result { @first.column == @last.column or @first.lane == @last.lane }
  claim if result {
    every square: Square {
      if @has(square) { shoal.fish.has(:swimming(square)) }
    }
  }

  if not @has(@first) { return false }
  if @first.column == @last.column {
    for lane in @first.lane..@last.lane + 1 {
      if not shoal.has_fish_at(Square { column: @first.column, lane }) { return false }
    }
  } else {
    if @first.lane != @last.lane { return false }
    for column in @first.column..@last.column + 1 {
      if not shoal.has_fish_at(Square { column, lane: @first.lane }) { return false }
    }
  }

  true
}

// One fish in the wake is enough to carry its whole line.
fn Line.touches_wake(self, shoal: Shoal, hunter: Hunter) -> Bool {
  shoal.fish.any(fish => fish is :swimming(at) and @has(at) and hunter.has_in_wake(at))
}

// The fish on `from` would end on a free square, or leave the river upstream.
spec fn can_land(shoal: Shoal, hunter: Hunter, line: Line, swim: Swim, from: Square) -> Bool {
  to = from.step(swim.direction, swim.distance) else return swim.direction is :upstream
  not hunter.covers(to) and (line.has(to) or not shoal.fish.has(:swimming(to)))
}

// What stops the line's fish on `from`, if anything does. Its own line moves out of its way.
fn obstacle(shoal: Shoal, hunter: Hunter, line: Line, swim: Swim, from: Square) -> SwimRefusal? {
  claim if result is none { can_land(shoal, hunter, line, swim, from) }

  for distance in 1..swim.distance + 1 {
    if from.step(swim.direction, distance) is some(to) {
      if hunter.covers(to) or (not line.has(to) and shoal.has_fish_at(to)) { return :blocked }
    } else if swim.direction is not :upstream {
      return :out_of_river
    }
  }

  none
}

pub fn swim_refusal(shoal: Shoal, hunter: Hunter, line: Line, swim: Swim) -> SwimRefusal? {
  claim if result is none {
    every fish in shoal.fish {
      if fish is :swimming(from) and line.has(from) { can_land(shoal, hunter, line, swim, from) }
    }
  }

  if not line.is_touching(shoal) { return :not_a_line }
  if swim is :ride and not line.touches_wake(shoal, hunter) { return :no_wake }
  for fish in shoal.fish {
    if fish is :swimming(from)
        and line.has(from)
        and obstacle(shoal, hunter, line, swim, from) is some(refusal) {
      return refusal
    }
  }

  none
}

fn fate(fish: Fish, line: Line, swim: Swim) -> Fish {
  :swimming(from) = fish else return fish
  if not line.has(from) { return fish }
  if from.step(swim.direction, swim.distance) is some(to) { :swimming(to) } else { :escaped }
}

pub fn after_swim(shoal: Shoal, hunter: Hunter, line: Line, swim: Swim) -> Shoal {
  claim if succeeds { line.is_touching(shoal) }

  // Only the line's fish move, all alike. None is caught, and the only way out is upstream.
  claim if succeeds {
    every id in 0..size {
      if shoal.fish[id] is :swimming(from) and line.has(from) {
        match result.fish[id] {
          :swimming(to) => from.step(swim.direction, swim.distance) == to
          :escaped => swim.direction is :upstream and from.column + swim.distance > 10
          :caught => false
        }
      } else {
        result.fish[id] == shoal.fish[id]
      }
    }
  }

  // Only the wake carries a line more than a square.
  claim if succeeds and swim.distance != 1 {
    any fish in shoal.fish {
      fish is :swimming(at) and line.has(at) and hunter.has_in_wake(at)
    }
  }

  claim if succeeds and shoal.is_spread_out() { result.is_spread_out() }
  claim if succeeds and shoal.is_clear_of(hunter) { result.is_clear_of(hunter) }

  if swim_refusal(shoal, hunter, line, swim) is some(refusal) { fail refusal }
  var moved = shoal
  for id, fish in shoal.fish { moved.fish[id] = fate(fish, line, swim) }
  moved
}
