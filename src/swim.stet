// How the fish move by themselves: singly or as a touching line.
import ./hunter { Hunter }
import ./river { Direction, Distance, Square }
import ./shoal { Fish, Shoal, size }

// The squares from `first` to `last`, which runs upstream or south. They're equal for one fish.
pub data Line { first: Square, last: Square }

pub table Swim | direction: Direction | distance: Distance {
  upstream     | :upstream            | 1
  north        | :north               | 1
  south        | :south               | 1
  downstream   | :downstream          | 1
  ride         | :upstream            | 3
}

// A ride is three squares upstream. Any other swim is one square, the way that its name says.
claim every swim: Swim {
  match swim {
    :ride => swim.direction is :upstream and swim.distance == 3
    :upstream => swim.direction is :upstream and swim.distance == 1
    :north => swim.direction is :north and swim.distance == 1
    :south => swim.direction is :south and swim.distance == 1
    :downstream => swim.direction is :downstream and swim.distance == 1
  }
}

pub type SwimRefusal = not_a_line | no_wake | out_of_river | blocked

pub fn Line.has(self, square: Square) -> Bool {
  @first.column <= square.column <= @last.column and @first.lane <= square.lane <= @last.lane
}

spec fn Line.is_straight(self) -> Bool {
  (@first.column == @last.column and @first.lane <= @last.lane)
    or (@first.lane == @last.lane and @first.column <= @last.column)
}

// Whether it's straight, with a fish on every square.
pub fn Line.is_touching(self, shoal: Shoal) -> Bool {
  claim result
    == (@is_straight() and every square: Square {
      if @has(square) { shoal.fish.has(:swimming(square)) }
    })

  if not @has(@first) { return false }
  if @first.column == @last.column {
    for lane in @first.lane..@last.lane + 1 {
      if not shoal.has_fish_at(Square { column: @first.column, lane }) { return false }
    }
  } else {
    if @first.lane != @last.lane { return false }
    for column in @first.column..@last.column + 1 {
      if not shoal.has_fish_at(Square { column, lane: @first.lane }) { return false }
    }
  }

  true
}

// One fish in the wake is enough to carry its whole line.
fn Line.touches_wake(self, shoal: Shoal, hunter: Hunter) -> Bool {
  shoal.fish.any(fish => fish is :swimming(at) and @has(at) and hunter.has_in_wake(at))
}

// Every square that the fish on `from` passes or ends on is free, unless it has left the river
// upstream by then.
spec fn has_clear_path(shoal: Shoal, hunter: Hunter, line: Line, swim: Swim, from: Square) -> Bool {
  every distance in 1..=swim.distance {
    if from.step(swim.direction, distance) is some(to) {
      not hunter.covers(to) and (line.has(to) or not shoal.fish.has(:swimming(to)))
    } else {
      swim.direction is :upstream
    }
  }
}

// A touching line may swim if all its fish have a clear path, and ride if one is also in the wake.
pub spec fn may_swim(shoal: Shoal, hunter: Hunter, line: Line, swim: Swim) -> Bool {
  line.is_touching(shoal)
    and (swim is not :ride or any fish in shoal.fish {
      fish is :swimming(at) and line.has(at) and hunter.has_in_wake(at)
    })
    and every fish in shoal.fish {
      if fish is :swimming(from) and line.has(from) {
        has_clear_path(shoal, hunter, line, swim, from)
      }
    }
}

// What stops the line's fish on `from`, if anything does. Its own line moves out of its way.
fn obstacle(shoal: Shoal, hunter: Hunter, line: Line, swim: Swim, from: Square) -> SwimRefusal? {
  claim (result is none) == has_clear_path(shoal, hunter, line, swim, from)

  for distance in 1..swim.distance + 1 {
    if from.step(swim.direction, distance) is some(to) {
      if hunter.covers(to) or (not line.has(to) and shoal.has_fish_at(to)) { return :blocked }
    } else if swim.direction is not :upstream {
      return :out_of_river
    }
  }

  none
}

pub fn swim_refusal(shoal: Shoal, hunter: Hunter, line: Line, swim: Swim) -> SwimRefusal? {
  claim (result is none) == may_swim(shoal, hunter, line, swim)

  if not line.is_touching(shoal) { return :not_a_line }
  if swim is :ride and not line.touches_wake(shoal, hunter) { return :no_wake }
  for fish in shoal.fish {
    if fish is :swimming(from)
        and line.has(from)
        and obstacle(shoal, hunter, line, swim, from) is some(refusal) {
      return refusal
    }
  }

  none
}

fn fate(fish: Fish, line: Line, swim: Swim) -> Fish {
  :swimming(from) = fish else return fish
  if not line.has(from) { return fish }
  if from.step(swim.direction, swim.distance) is some(to) { :swimming(to) } else { :escaped }
}

pub fn after_swim(shoal: Shoal, hunter: Hunter, line: Line, swim: Swim) -> Shoal {
  claim succeeds == may_swim(shoal, hunter, line, swim)

  // Only the line's fish move, all alike. None is caught, and the only way out is upstream.
  claim if succeeds {
    every id in 0..size {
      if shoal.fish[id] is :swimming(from) and line.has(from) {
        match result.fish[id] {
          :swimming(to) => from.step(swim.direction, swim.distance) == to
          :escaped => swim.direction is :upstream and from.column + swim.distance > 10
          :caught => false
        }
      } else {
        result.fish[id] == shoal.fish[id]
      }
    }
  }

  // Only the wake carries a line more than a square.
  claim if succeeds and swim.distance != 1 {
    any fish in shoal.fish {
      fish is :swimming(at) and line.has(at) and hunter.has_in_wake(at)
    }
  }

  // A ride never jumps the hunter, or a fish that stays behind.
  claim if succeeds and swim is :ride {
    every rider in shoal.fish {
      every square: Square {
        if rider is :swimming(from)
            and line.has(from)
            and square.lane == from.lane
            and from.column < square.column <= from.column + 3 {
          not hunter.covers(square) and (line.has(square) or not shoal.fish.has(:swimming(square)))
        }
      }
    }
  }

  claim if succeeds and shoal.is_spread_out() { result.is_spread_out() }
  claim if succeeds and shoal.is_clear_of(hunter) { result.is_clear_of(hunter) }

  if swim_refusal(shoal, hunter, line, swim) is some(refusal) { fail refusal }
  var moved = shoal
  for id, fish in shoal.fish { moved.fish[id] = fate(fish, line, swim) }
  moved
}
