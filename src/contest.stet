// A match: two games from the same start, with the sides swapped in between.
import ./game { Game, Move, Side, StartingLane }
import ./shoal { Shoal }

pub type Player = human | computer
pub type Outcome = win | loss | draw

pub type Contest {
  lane: StartingLane,
  pub readonly human_side: Side,
  pub readonly game: Game,

  // How the first game ended, once the second has begun.
  first_result: Shoal? = none,
}
  // Only the swap changes the sides or the first game's result, and nothing changes the lane.
  claim every method except [swap_sides] { @is_same_round_as(old self) }
  claim every method { @lane == old @lane }

// The two differ at most in how the current game stands.
pub spec fn Contest.is_same_round_as(self, other: Contest) -> Bool {
  @lane == other.lane and @human_side == other.human_side and @first_result == other.first_result
}

// The first game ended as `first` has it, and the second is about to begin from the same start.
pub spec fn Contest.is_rematch_of(self, first: Contest) -> Bool {
  first.first_result is none
    and first.game.is_over()
    and @first_result == first.game.shoal
    and @human_side != first.human_side
    and @lane == first.lane
    and @game == Game.new(first.lane)
}

pub fn Contest.new(human_side: Side, lane: StartingLane) -> Contest {
  claim result.lane == lane and result.game == Game.new(lane)
  claim result.human_side == human_side and result.first_result is none

  Contest { lane, human_side, game: Game.new(lane) }
}

pub fn Contest.game_number(self) -> Int {
  if @first_result is none { 1 } else { 2 }
}

fn Contest.player_of(self, side: Side) -> Player {
  if side == @human_side { :human } else { :computer }
}

// Returns none once the game is over.
pub fn Contest.to_move(self) -> Player? {
  claim (result is none) == @game.is_over()
  claim if result is some(player) { (player is :human) == (@game.to_move == @human_side) }

  if @game.is_over() { none } else { @player_of(@game.to_move) }
}

pub fn Contest.play(edit self, move: Move) {
  // The game's rules alone decide, whoever is moving.
  claim succeeds == (old @game).allows(move)
  claim if succeeds { @game == (old @game).after(move) } else { self == old self }

  @game = @game.after(move)
}

pub fn Contest.can_swap(self) -> Bool {
  claim result == (@game_number() == 1 and @game.is_over())

  @game.is_over() and @first_result is none
}

pub fn Contest.swap_sides(edit self) {
  require @can_swap()

  claim @is_rematch_of(old self) and @game_number() == 2

  // The first game's fish stay credited to whoever led them.
  claim @shoal_of(old @player_of(:shoal)) == old @game.shoal

  @first_result = @game.shoal
  @human_side = if @human_side is :shoal { :hunter } else { :shoal }
  @game = Game.new(@lane)
}

// Returns none if that player hasn't led the shoal yet.
pub fn Contest.shoal_of(self, player: Player) -> Shoal? {
  claim result
    == if (player is :human) == (@human_side is :shoal) { some(@game.shoal) } else { @first_result }

  if player == @player_of(:shoal) { @game.shoal } else { @first_result }
}

// How the human did. Returns none until both games are over.
pub fn Contest.outcome(self) -> Outcome? {
  claim (result is not none) == (@game_number() == 2 and @game.is_over())
  claim if result is some(outcome)
      and @shoal_of(:human) is some(mine)
      and @shoal_of(:computer) is some(theirs) {
    match outcome {
      :win => mine.escaped() > theirs.escaped()
      :loss => mine.escaped() < theirs.escaped()
      :draw => mine.escaped() == theirs.escaped()
    }
  }

  if not @game.is_over() { return none }
  lead = (try @shoal_of(:human)).escaped() - (try @shoal_of(:computer)).escaped()
  if lead > 0 { :win } else if lead < 0 { :loss } else { :draw }
}
