// The computer's play, for either side: an alpha-beta search over the legal moves.
import random
import ./game { Game, Move, Side }
import ./hunter { Stroke }
import ./river { Direction, Square }
import ./shoal { Shoal }
import ./swim { Line, Swim }

// A depth counts the moves of both sides. At 1, the shoal doesn't see the jaw coming.
pub table Level | shoal_depth: Int | hunter_depth: Int {
  easy          | 1                | 1
  normal        | 2                | 3
  hard          | 4                | 5
}

// Below its own first move, the search follows only this many of the best-looking moves.
const search_width = 12

// Scores are from the shoal's side. The weights were tuned by self-play.
const escape_worth = 1000
const touch_worth = 10
const jaw_distance_worth = 10
const beyond_any_score = 1_000_000
const beyond_any_distance = river.columns + river.lanes

const line_directions: [Direction; 2] = [:upstream, :south]

type Choice { move: Move, next: Game, score: Int }

fn lines(shoal: Shoal) -> List<Line> {
  var found = List<Line>()
  for fish in shoal.fish {
    :swimming(first) = fish else continue
    found.push(Line { first, last: first })
    for direction in line_directions {
      var last = first
      while last.step(direction) is some(next) and shoal.has_fish_at(next) {
        decreases river.columns + river.lanes - last.column - last.lane

        last = next
        found.push(Line { first, last })
      }
    }
  }

  found
}

fn legal_choices(game: Game) -> List<Choice> {
  claim every choice in result { game.allows(choice.move) }
  claim result.is_empty() == game.is_over()

  moves = match game.to_move {
    :hunter => Stroke.all.map(stroke => Move.stroke(stroke))
    :shoal =>
      lines(game.shoal).flat_map(line => Swim.all.map(swim => Move.swim(line, swim))) + [Move.wait]
  }

  moves.filter_map(move => {
    next = game.after(move) catch _ { return none }
    some(Choice { move, next, score: score(next) })
  })
}

// A fish is worth little until it's well upstream, which makes the shoal run for it and not hide.
// Its worth fades once there are under three turns for each square that it still has to swim.
fn swimmer_worth(at: Square, turns_left: Int) -> Int {
  claim result <= 900

  turns_wanted = 3 * (river.columns - at.column)
  (150 + 35 * at.column + 4 * at.column * at.column) * min(turns_left, turns_wanted) / turns_wanted
}

spec fn swimmers_before(shoal: Shoal, id: Int) -> Int {
  shoal.fish[..id].count(fish => fish is :swimming(_))
}

// The score once every fish that hasn't been caught has swum out.
spec fn all_through_score(shoal: Shoal) -> Int {
  escape_worth * (shoal.escaped() + shoal.swimming()) + jaw_distance_worth * beyond_any_distance
}

fn score(game: Game) -> Int {
  // A finished game is worth its escapes, and less than one more.
  claim if game.is_over() { result / escape_worth == game.shoal.escaped() }

  // Swimming the last fish out beats any position that leaves some in the river.
  claim if game.shoal.swimming() == 0 and game.to_move is :hunter {
    result == all_through_score(game.shoal)
  } else if not game.is_over() {
    result < all_through_score(game.shoal)
  }

  var total = escape_worth * game.shoal.escaped()
  if game.is_over() {
    // Fish that swim out keep their distance from the jaw, or the last would stay to earn it.
    has_swum_out = game.to_move is :hunter
    return if has_swum_out { total + jaw_distance_worth * beyond_any_distance } else { total }
  }

  jaw = game.hunter.jaw()
  var nearest = beyond_any_distance
  for id, fish in game.shoal.fish {
    invariant total
      <= escape_worth * game.shoal.escaped()
        + (900 + 2 * touch_worth) * swimmers_before(game.shoal, id)

    :swimming(at) = fish else continue
    touches = line_directions.count(way => at.step(way) is some(to) and game.shoal.has_fish_at(to))
    total += swimmer_worth(at, game.turns_left) + touch_worth * touches

    // The hunter aims for the square in front of a fish.
    nearest = min(nearest, (at.column + 1 - jaw.column).abs() + (at.lane - jaw.lane).abs())
  }

  total + jaw_distance_worth * nearest
}

fn for_side(side: Side, shoal_score: Int) -> Int {
  if side is :shoal { shoal_score } else { -shoal_score }
}

// What a choice is worth to the side that makes it, looking `depth` more moves ahead. An answer
// outside `floor` to `ceiling` is only a bound.
fn worth(choice: Choice, depth: Size, floor: Int, ceiling: Int) -> Int {
  side = choice.move.side()
  if depth == 0 or choice.next.is_over() { return for_side(side, choice.score) }

  var replies = legal_choices(choice.next), worst = ceiling
  replies.sort_by_int(reply => for_side(side, reply.score))
  for reply in replies.first_items(search_width) {
    worst = min(worst, -worth(reply, depth - 1, -worst, -floor))
    if worst <= floor { break }
  }

  worst
}

// `rng` decides between moves that are equally good.
pub fn choose(game: Game, level: Level, edit rng: random.Rng) -> Move {
  require not game.is_over()

  claim game.allows(result)
  claim terminates

  depth = if game.to_move is :shoal { level.shoal_depth } else { level.hunter_depth }
  var choices = legal_choices(game)
  rng.shuffle(edit choices)
  choices.sort_by_int(choice => -for_side(game.to_move, choice.score))

  var best = choices[0].move, best_worth = -beyond_any_score
  for choice in choices {
    found = worth(choice, depth - 1, best_worth, beyond_any_score)
    if found > best_worth { (best, best_worth) = (choice.move, found) }
  }

  best
}
