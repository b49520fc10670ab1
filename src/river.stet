// The river's squares and directions. Upstream is to the right of the screen.

pub const columns = 11
pub const lanes = 7

pub type Column = Int where 0 <= it < columns
pub type Lane = Int where 0 <= it < lanes

// Column 0 is the downstream end, and lane 0 runs along the north bank.
pub data Square { column: Column, lane: Lane }

pub type Direction = upstream | south | downstream | north

// Claims give places as a column and a lane, which may lie outside the river. They use none of the
// code's geometry, so that a slip there can't change what they say.
pub spec data Point { column: Int, lane: Int }

pub spec fn Square.point(self) -> Point { Point { column: @column, lane: @lane } }
pub spec fn Point.is_in_river(self) -> Bool { 0 <= @column < 11 and 0 <= @lane < 7 }

// Where someone who faces that way gets to, by going so far ahead and so far to their right.
pub spec fn Point.moved(self, facing: Direction, ahead: Int, right: Int) -> Point {
  match facing {
    :upstream => Point { column: @column + ahead, lane: @lane + right }
    :south => Point { column: @column - right, lane: @lane + ahead }
    :downstream => Point { column: @column - ahead, lane: @lane - right }
    :north => Point { column: @column + right, lane: @lane - ahead }
  }
}

// Whether `found` is the square at this point, or is none because the river has no such square.
pub spec fn Point.is_found_as(self, found: Square?) -> Bool {
  if found is some(square) { square.point() == self } else { not @is_in_river() }
}

// Nothing in the game goes farther than this at once.
pub type Distance = Int where -3 <= it <= 3

pub table left_of(direction: Direction) -> Direction {
  :upstream   => :north
  :north      => :downstream
  :downstream => :south
  :south      => :upstream
}

pub fn opposite(direction: Direction) -> Direction { left_of(left_of(direction)) }
pub fn right_of(direction: Direction) -> Direction { left_of(opposite(direction)) }

// Returns none if that's on a bank, or past either end of the river.
pub fn square_at(column: Int, lane: Int) -> Square? {
  Square { column: try Column.of(column), lane: try Lane.of(lane) }
}

pub fn Square.step(self, direction: Direction, distance: Distance = 1) -> Square? {
  claim @point().moved(direction, distance, 0).is_found_as(result)

  match direction {
    :upstream => square_at(@column + distance, @lane)
    :downstream => square_at(@column - distance, @lane)
    :south => square_at(@column, @lane + distance)
    :north => square_at(@column, @lane - distance)
  }
}

// How far `other` lies in that direction. It's negative if it lies the opposite way.
pub fn Square.offset_to(self, other: Square, direction: Direction) -> Int {
  match direction {
    :upstream => other.column - @column
    :downstream => @column - other.column
    :south => other.lane - @lane
    :north => @lane - other.lane
  }
}

expect Square { column: 7, lane: 0 }.step(:upstream, 3) == square_at(10, 0)
expect Square { column: 8, lane: 0 }.step(:upstream, 3) is none
expect Square { column: 8, lane: 0 }.step(:north) is none
