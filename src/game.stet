// One game: whose turn it is, which moves are allowed, and when it ends.
import ./hunter { Hunter, Stroke }
import ./river { Square }
import ./shoal { FishId, Shoal, size }
import ./swim { Line, Swim, after_swim, may_swim }
import ./wash { wash }

// A turn is a move by the shoal, and then a stroke.
pub const turns_until_night = 40

pub type Side = shoal | hunter
pub type Move = swim(Line, Swim) | wait | stroke(Stroke)
pub type Refusal = out_of_turn | too_slow | aground | fish_in_the_way

// The hunter doesn't start along a bank, where it could never turn.
pub type StartingLane = Int where 1 <= it <= 5

pub type Game {
  pub readonly shoal: Shoal,
  pub readonly hunter: Hunter,
  pub readonly to_move: Side = :shoal,
  pub readonly turns_left: Size = turns_until_night,
}
  // Nothing shares a square.
  claim @shoal.is_spread_out() and @shoal.is_clear_of(@hunter)

pub fn Game.new(lane: StartingLane) -> Game {
  claim result.to_move is :shoal and result.turns_left == 40
  claim result.hunter
    == Hunter { sail: Square { column: 7, lane }, facing: :downstream, has_just_turned: false }

  // No two fish share a square, so they fill these twelve.
  claim every fish in result.shoal.fish {
    fish is :swimming(at) and at.column <= 1 and at.lane != 3
  }

  Game {
    shoal: Shoal.new(),
    hunter: Hunter { sail: Square { column: 7, lane }, facing: :downstream },
  }
}

pub fn Move.side(self) -> Side {
  if self is :stroke(_) { :hunter } else { :shoal }
}

pub fn Game.is_over(self) -> Bool {
  claim result == (@turns_left == 0 or every fish in @shoal.fish { fish is :caught | :escaped })

  @turns_left == 0 or @shoal.swimming() == 0
}

spec fn Game.moves_left(self) -> Int {
  2 * @turns_left - if @to_move is :hunter { 1 } else { 0 }
}

// A stroke is allowed unless it's a second turn running, runs aground, or leaves a fish under the
// body once the water has moved.
spec fn Game.allows_stroke(self, stroke: Stroke) -> Bool {
  moved = @hunter.after(stroke) else return false
  not (@hunter.has_just_turned and moved.facing != @hunter.facing)
    and wash(@shoal, @hunter, moved).is_clear_of(moved)
}

pub spec fn Game.allows(self, move: Move) -> Bool {
  not @is_over() and match move {
    :wait => @to_move is :shoal
    :swim(line, swim) => @to_move is :shoal and may_swim(@shoal, @hunter, line, swim)
    :stroke(stroke) => @to_move is :hunter and @allows_stroke(stroke)
  }
}

// This is the only way that a game changes, for the player and the computer alike.
pub fn Game.after(self, move: Move) -> Game {
  // The sides alternate, and every move brings the night closer.
  claim if succeeds { move.side() == @to_move and result.to_move != @to_move }
  claim if succeeds { 0 <= result.moves_left() == @moves_left() - 1 }

  // A game that's over stays as it ended.
  claim if @is_over() { fails }

  // Nobody is ever left without a move.
  claim if not @is_over() and move.side() == @to_move and move is :wait | :stroke(:thrash) {
    succeeds
  }

  // A move is refused only for breaking a rule.
  claim succeeds == @allows(move)

  // A stroke takes the hunter where it should.
  claim if succeeds and move is :stroke(stroke) { @hunter.after(stroke) == result.hunter }

  // A fish is caught when the jaw lands on it, and in no other way. One that is caught or has
  // escaped stays so.
  claim if succeeds {
    every id in 0..size {
      match @shoal.fish[id] {
        :swimming(at) => (result.shoal.fish[id] is :caught) == (at == result.hunter.jaw())
        :caught | :escaped => result.shoal.fish[id] == @shoal.fish[id]
      }
    }
  }

  // Fish move only by a swim, or by a stroke's wash, which starts from the position before it.
  claim if succeeds {
    match move {
      :stroke(_) => result.shoal == wash(@shoal, @hunter, result.hunter)
      :swim(line, swim) =>
        result.hunter == @hunter and result.shoal == after_swim(@shoal, @hunter, line, swim)
      :wait => result.hunter == @hunter and result.shoal == @shoal
    }
  }

  if @is_over() or move.side() != @to_move { fail Refusal.out_of_turn }
  match move {
    :wait => Game { ..self, to_move: :hunter }
    :swim(line, swim) => {
      Game { ..self, shoal: after_swim(@shoal, @hunter, line, swim), to_move: :hunter }
    }
    :stroke(stroke) => @after_stroke(stroke)
  }
}

fn Game.after_stroke(self, stroke: Stroke) -> Game {
  if @hunter.is_too_slow_for(stroke) { fail Refusal.too_slow }
  hunter = @hunter.after(stroke) else fail Refusal.aground
  shoal = wash(@shoal, @hunter, hunter)
  if not shoal.is_clear_of(hunter) { fail Refusal.fish_in_the_way }
  Game { shoal, hunter, to_move: :shoal, turns_left: @turns_left - 1 }
}

// Whatever the shoal does in between, the hunter faces a new way after at most one of two strokes.
pub proof fn never_turns_twice_running(start: Game, first: Move, between: Move, second: Move) {
  claim {
    middle = start.after(first)
    end = middle.after(between).after(second)
    middle.hunter.facing == start.hunter.facing or end.hunter.facing == middle.hunter.facing
  } catch _ {
    true
  }
}

// Two fish pushed toward one square both stay put, with no exception for the jaw: flows meet only
// in the wake, where it never lands.
pub proof fn jammed_fish_stay_put(game: Game, stroke: Stroke, one: FishId, other: FishId) {
  claim if game.allows(:stroke(stroke))
      and one != other
      and game.shoal.fish[one] is :swimming(here)
      and game.shoal.fish[other] is :swimming(there)
      and game.hunter.flow(here) is some(to)
      and game.hunter.flow(there) == to {
    game.after(:stroke(stroke)).shoal.fish[one] == :swimming(here)
  }
}

spec fn is_off_the_edge(square: Square) -> Bool {
  1 <= square.column <= 9 and 1 <= square.lane <= 5
}

// The sail starts off the river's edge and stays off it, so the jaw never reaches a corner.
pub proof fn jaw_never_reaches_a_corner(lane: StartingLane, game: Game, move: Move) {
  claim is_off_the_edge(Game.new(lane).hunter.sail)
  claim if is_off_the_edge(game.hunter.sail) and game.allows(move) {
    is_off_the_edge(game.after(move).hunter.sail)
  }

  claim if is_off_the_edge(game.hunter.sail) {
    not (game.hunter.jaw().column is 0 | 10 and game.hunter.jaw().lane is 0 | 6)
  }
}
