// The twelve sawfish, and what has become of each.
import ./hunter { Hunter }
import ./river { Square }

pub const size = 12

pub type FishId = Int where 0 <= it < size
pub type Fish = swimming(Square) | caught | escaped

// A fish keeps its position in the array for the whole game.
pub data Shoal { fish: [Fish; size] }

// The shoal starts two deep at the downstream end, on both sides of the middle lane.
pub fn Shoal.new() -> Shoal {
  lanes = [0, 1, 2, 4, 5, 6]
  var fish: [Fish; size] = [:escaped; size]
  for id in 0..size {
    fish[id] = :swimming(Square { column: 1 - id / 6, lane: lanes[id % 6] })
  }

  Shoal { fish }
}

pub fn Shoal.caught(self) -> Int { @fish.count(fish => fish is :caught) }
pub fn Shoal.escaped(self) -> Int { @fish.count(fish => fish is :escaped) }
pub fn Shoal.swimming(self) -> Int { @fish.count(fish => fish is :swimming(_)) }

pub proof fn fish_total_twelve(shoal: Shoal) {
  claim shoal.caught() + shoal.escaped() + shoal.swimming() == 12
}

// Each tally counts its own kind of fish, so a match is decided by escapes and nothing else.
pub proof fn tallies_are_right(shoal: Shoal) {
  claim shoal.escaped() == shoal.fish.count(fish => fish == :escaped)
  claim shoal.caught() == shoal.fish.count(fish => fish == :caught)
}

pub fn Shoal.has_fish_at(self, square: Square) -> Bool { @fish.has(:swimming(square)) }

pub fn Shoal.is_clear_of(self, hunter: Hunter) -> Bool {
  claim result == every fish in @fish {
    every part in -1..=1 {
      not (fish is :swimming(square) and square.point() == hunter.at(part, 0))
    }
  }

  @fish.all(fish => not (fish is :swimming(square) and hunter.covers(square)))
}

// No two fish share a square.
pub spec fn Shoal.is_spread_out(self) -> Bool {
  every a in 0..size {
    every b in 0..size {
      if a != b and @fish[a] is :swimming(_) { @fish[a] != @fish[b] }
    }
  }
}
