// A match: two games from the same start, with the sides swapped in between.
import ./game { Game, Move, Side, StartingLane }
import ./shoal { Shoal }

pub type Player = human | computer
pub type Outcome = win | loss | draw

pub type Contest {
  lane: StartingLane,
  pub readonly human_side: Side,
  pub readonly game: Game,

  // How the first game ended, once the second has begun.
  first_result: Shoal? = none,
}

pub fn Contest.new(human_side: Side, lane: StartingLane) -> Contest {
  claim result.game == Game.new(result.lane)

  Contest { lane, human_side, game: Game.new(lane) }
}

pub fn Contest.game_number(self) -> Int {
  if @first_result is none { 1 } else { 2 }
}

fn Contest.player_of(self, side: Side) -> Player {
  if side == @human_side { :human } else { :computer }
}

// Returns none once the game is over.
pub fn Contest.to_move(self) -> Player? {
  if @game.is_over() { none } else { @player_of(@game.to_move) }
}

pub fn Contest.play(edit self, move: Move) { @game = @game.after(move) }

pub fn Contest.can_swap(self) -> Bool { @game.is_over() and @first_result is none }

pub fn Contest.swap_sides(edit self) {
  require @can_swap()

  claim @game == Game.new(old @lane) and @human_side != old @human_side

  // The first game's fish stay credited to whoever led them.
  claim @shoal_of(old @player_of(:shoal)) == old @game.shoal

  @first_result = @game.shoal
  @human_side = if @human_side is :shoal { :hunter } else { :shoal }
  @game = Game.new(@lane)
}

// Returns none if that player hasn't led the shoal yet.
pub fn Contest.shoal_of(self, player: Player) -> Shoal? {
  if player == @player_of(:shoal) { @game.shoal } else { @first_result }
}

// How the human did. Returns none until both games are over.
pub fn Contest.outcome(self) -> Outcome? {
  claim (result is not none) == (@game_number() == 2 and @game.is_over())
  claim if result is some(outcome)
      and @shoal_of(:human) is some(mine)
      and @shoal_of(:computer) is some(theirs) {
    match outcome {
      :win => mine.escaped() > theirs.escaped()
      :loss => mine.escaped() < theirs.escaped()
      :draw => mine.escaped() == theirs.escaped()
    }
  }

  if not @game.is_over() { return none }
  lead = (try @shoal_of(:human)).escaped() - (try @shoal_of(:computer)).escaped()
  if lead > 0 { :win } else if lead < 0 { :loss } else { :draw }
}
