// A slow, plain version of the rules, which works on lists of coordinates and calls none of the
// game's code. Random games compare the two, on refused moves as well as legal ones.
import random
import ./game { Game, Move, StartingLane }
import ./hunter { Stroke }
import ./river { Direction }
import ./swim { Line, Swim }

type Point = (Int, Int)

type Model { fish: Map<Int, Point>, caught: Set<Int>, sail: Point, facing: Point, has_turned: Bool }

table vector(direction: Direction) -> Point {
  :upstream   => (1, 0)
  :downstream => (-1, 0)
  :north      => (0, -1)
  :south      => (0, 1)
}

table path(swim: Swim) -> (Point, Int) {
  :upstream   => ((1, 0), 1)
  :downstream => ((-1, 0), 1)
  :north      => ((0, -1), 1)
  :south      => ((0, 1), 1)
  :ride       => ((1, 0), 3)
}

fn model_of(game: Game) -> Model {
  var fish = Map<Int, Point>(), caught = Set<Int>()
  for id, state in game.shoal.fish {
    if state is :swimming(at) { fish[id] = (at.column, at.lane) }
    if state is :caught { caught.add(id) }
  }

  sail: Point = (game.hunter.sail.column, game.hunter.sail.lane)
  Model {
    fish,
    caught,
    sail,
    facing: vector(game.hunter.facing),
    has_turned: game.hunter.has_just_turned,
  }
}

fn is_water(point: Point) -> Bool { 0 <= point.0 < 11 and 0 <= point.1 < 7 }

fn Model.at(self, ahead: Int, right: Int) -> Point {
  (@sail.0 + ahead * @facing.0 - right * @facing.1, @sail.1 + ahead * @facing.1 + right * @facing.0)
}

fn Model.body(self) -> List<Point> { [@at(1, 0), @at(0, 0), @at(-1, 0)] }

fn Model.wake(self) -> Map<Point, Point> {
  var pulls = Map<Point, Point>()
  for ahead in [-2, -3, -4] {
    for right in [-1, 0, 1] { pulls[@at(ahead, right)] = @at(ahead + 1, 0) }
  }

  pulls
}

fn Model.after_stroke(self, stroke: Stroke) -> Model? {
  var next = Model { ..self, has_turned: stroke is :turn_left | :turn_right }
  match stroke {
    :paddle => next.sail = @at(1, 0)
    :lunge => next.sail = @at(2, 0)
    :back => next.sail = @at(-1, 0)
    :turn_left => next.facing = (@facing.1, -@facing.0)
    :turn_right => next.facing = (-@facing.1, @facing.0)
    :thrash => {}
  }

  if (@has_turned and next.has_turned) or not next.body().all(is_water) { return none }

  var flows = @wake()
  for ahead in [-1, 0, 1] {
    for right in [-1, 1] { flows[@at(ahead, right)] = @at(ahead, 2 * right) }
  }

  targets = @fish.values().filter_map(from => flows.get(from))
  for id, from in @fish {
    if from == next.at(1, 0) {
      _ = next.fish.swap_remove(id)
      next.caught.add(id)
    } else if flows.get(from) is some(to) {
      is_free = is_water(to) and not @fish.values().has(to) and not next.body().has(to)
      if is_free and targets.count(target => target == to) == 1 { next.fish[id] = to }
    }
  }

  if next.body().any(point => next.fish.values().has(point)) { none } else { next }
}

fn Model.after_swim(self, line: Line, swim: Swim) -> Model? {
  var members = List<Point>()
  for x in line.first.column..=line.last.column {
    for y in line.first.lane..=line.last.lane { members.push((x, y)) }
  }

  if members.is_empty() or not members.all(point => @fish.values().has(point)) { return none }
  if line.first.column != line.last.column and line.first.lane != line.last.lane { return none }
  if swim is :ride and not members.any(point => @wake().has(point)) { return none }

  (way, steps) = path(swim)
  var next = copy self
  for _ in 0..steps {
    for id, start in @fish {
      if not members.has(start) { continue }
      (x, y) = next.fish.get(id) else continue
      next.fish[id] = (x + way.0, y + way.1)
    }

    next.fish.retain((_, point) => point.0 != 11)
    taken = next.fish.values() + @body()
    if not taken.all(is_water) or Set.of(taken).size < taken.size { return none }
  }

  next
}

fn Model.after(self, move: Move) -> Model? {
  match move {
    :wait => self
    :swim(line, swim) => @after_swim(line, swim)
    :stroke(stroke) => @after_stroke(stroke)
  }
}

// The move may be illegal. Swims lean upstream, so that some fish get all the way.
fn any_move(game: Game, edit rng: random.Rng) -> Move? {
  if game.to_move is :hunter { return :stroke(try rng.choice(Stroke.all)) }
  if rng.below(100) == 0 { return :wait }
  :swimming(first) = try rng.choice(game.shoal.fish) else return none
  :swimming(last) = try rng.choice(game.shoal.fish) else return none
  swim = if rng.below(2) == 0 { Swim.upstream } else { try rng.choice(Swim.all) }
  :swim(Line { first, last }, swim)
}

test "random games agree with the plain rules" (lane: StartingLane, seed: u32) {
  var game = Game.new(lane), rng = random.new(seed)
  while not game.is_over() {
    move = any_move(game, edit rng) else continue
    expected = model_of(game).after(move)
    game = game.after(move) catch _ {
      expect expected is none
      continue
    }

    expect model_of(game) == expected
  }
}
