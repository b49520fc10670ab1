// What a stroke does to the fish.
import ./hunter { Hunter }
import ./river { Square }
import ./shoal { Fish, Shoal, size }

// Whether the fish on this square and some other fish are sent toward one square.
pub fn is_contested(shoal: Shoal, hunter: Hunter, from: Square) -> Bool {
  to = hunter.flow(from) else return false
  shoal.fish.any(other => other is :swimming(at) and at != from and hunter.flow(at) == to)
}

fn fate(fish: Fish, shoal: Shoal, before: Hunter, after: Hunter) -> Fish {
  :swimming(from) = fish else return fish
  if from == after.jaw() { return :caught }
  to = before.flow(from) else return fish
  if after.covers(to) or shoal.has_fish_at(to) or is_contested(shoal, before, from) { return fish }
  :swimming(to)
}

// The shoal after a stroke that takes the hunter from `before` to `after`.
pub fn wash(shoal: Shoal, before: Hunter, after: Hunter) -> Shoal {
  // A fish is caught exactly when the jaw lands on it, and a stroke lets none escape or come back.
  claim every id in 0..size {
    match shoal.fish[id] {
      :swimming(at) if at == after.jaw() => result.fish[id] is :caught
      :swimming(_) => result.fish[id] is :swimming(_)
      :caught | :escaped => result.fish[id] == shoal.fish[id]
    }
  }

  // A fish that moves goes where the water flowed before the stroke, to a square that was empty
  // then.
  claim every id in 0..size {
    if shoal.fish[id] is :swimming(from) and result.fish[id] is :swimming(to) and to != from {
      before.flow(from) == to and not shoal.fish.has(:swimming(to)) and not after.covers(to)
    }
  }

  // It does move if that square is free, and no other fish is sent there.
  claim every id in 0..size {
    if shoal.fish[id] is :swimming(from) and from != after.jaw() and before.flow(from) is some(to) {
      result.fish[id] == :swimming(to) or after.covers(to) or any other in shoal.fish {
        other is :swimming(at) and (at == to or (at != from and before.flow(at) == to))
      }
    }
  }

  // Two fish pushed toward one square both stay put, unless the jaw lands on one.
  claim every a in 0..size {
    every b in 0..size {
      if shoal.fish[a] is :swimming(here)
          and shoal.fish[b] is :swimming(there)
          and here != there
          and before.flow(here) is some(to)
          and before.flow(there) == to
          and here != after.jaw() {
        result.fish[a] == shoal.fish[a]
      }
    }
  }

  claim if shoal.is_spread_out() { result.is_spread_out() }

  var moved = shoal
  for id, fish in shoal.fish { moved.fish[id] = fate(fish, shoal, before, after) }
  moved
}
