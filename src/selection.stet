// The fish that the player has picked. They stay picked from turn to turn, so that a line can be
// run up the river with one key.
import ./shoal { FishId, Shoal, size }
import ./swim { Line }

pub type Selection {
  pub readonly ids: List<FishId> = [],

  // Whether the next pick may be the other end of a line.
  is_open: Bool = false,
}

pub fn Selection.new() -> Selection { Selection {} }

// The touching line that runs between the outermost of these fish, if there is one.
fn line_through(shoal: Shoal, ids: [FishId]) -> Line? {
  squares = ids.filter_map(id => if shoal.fish[id] is :swimming(at) { some(at) } else { none })
  line = Line {
    first: try squares.min_by(at => (at.column, at.lane)),
    last: try squares.max_by(at => (at.column, at.lane)),
  }

  if line.is_touching(shoal) { line } else { none }
}

// These are all the fish on the line, and no others.
spec fn are_fish_of(ids: [FishId], shoal: Shoal, line: Line) -> Bool {
  every id in 0..size {
    ids.has(id) == (shoal.fish[id] is :swimming(at) and line.has(at))
  }
}

fn members(shoal: Shoal, line: Line) -> List<FishId> {
  claim are_fish_of(result, shoal, line)

  var ids = List<FishId>()
  for id in 0..size {
    if shoal.fish[id] is :swimming(at) and line.has(at) { ids.push(id) }
  }

  ids
}

pub fn Selection.pick(edit self, shoal: Shoal, id: FishId) {
  if @is_open and @ids[0] != id and line_through(shoal, [@ids[0], id]) is some(line) {
    self = Selection { ids: members(shoal, line) }
  } else {
    self = Selection { ids: [id], is_open: true }
  }
}

// Returns none unless exactly the picked fish make a line.
pub fn Selection.line(self, shoal: Shoal) -> Line? {
  // A swim moves every fish that's picked, and no other.
  claim if result is some(line) { are_fish_of(@ids, shoal, line) }

  line = try line_through(shoal, @ids)
  if members(shoal, line) == @ids { line } else { none }
}

pub fn Selection.close(edit self) { @is_open = false }

// Drops the fish that have left the river, and the rest too if they're no longer a line.
pub fn Selection.follow(edit self, shoal: Shoal) {
  @ids.retain(id => shoal.fish[id] is :swimming(_))
  if @line(shoal) is none { self = Selection {} }
}
