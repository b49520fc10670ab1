// A match, with every position that it has passed through.
import random
import ./computer { Level }
import ./contest { Contest }
import ./game { Move, Side }
import ./report

// These and the player's moves decide the whole match. `side` is the player's in the first game.
pub data Setup { side: Side, level: Level, seed: u64 }

pub data Position {
  contest: Contest,

  // What the computer's next move will draw on.
  rng: random.Rng,

  // The move that led here, and its words. They're none at the start of a game.
  move: Move? = none,
  words: Text? = none,
}

pub type History {
  pub readonly setup: Setup,
  pub readonly positions: List<Position>,
  pub readonly taken_back: u32 = 0,
}
  claim not @positions.is_empty()

fn Setup.start(self) -> Position {
  var rng = random.new(@seed)
  contest = Contest.new(@side, 1 + rng.below(5))
  Position { contest, rng }
}

fn Position.after(self, move: Move) -> Position {
  var contest = @contest
  contest.play(move)
  Position { contest, rng: @rng, move, words: report.describe(@contest.game, move, contest.game) }
}

fn Position.after_reply(self, level: Level) -> Position {
  var rng = @rng
  move = computer.choose(@contest.game, level, edit rng)
  next = @after(move) catch _ { panic("the computer only considers legal moves") }
  Position { ..next, rng }
}

fn Position.after_swap(self) -> Position {
  var contest = @contest

  // allow(slow-guard): it counts twelve fish, once in a match.
  contest.swap_sides()
  Position { contest, rng: @rng }
}

pub fn History.new(setup: Setup, taken_back: u32 = 0) -> History {
  History { setup, positions: [setup.start()], taken_back }
}

pub fn History.latest(self) -> read Position { @positions[@positions.size - 1] }

// This game's last two moves, in words.
pub fn History.news(self) -> List<Text> {
  latest = @latest().words else return []
  if @positions[@positions.size - 2].words is some(earlier) { [earlier, latest] } else { [latest] }
}

pub fn History.play(edit self, move: Move) {
  require @latest().contest.to_move() == :human

  @positions.push(@latest().after(move))
}

pub fn History.reply(edit self) {
  require @latest().contest.to_move() == :computer

  @positions.push(@latest().after_reply(@setup.level))
}

pub fn History.swap_sides(edit self) { @positions.push(@latest().after_swap()) }

// Returns to just before the player's last move of this game. Returns false if there's none.
pub fn History.take_back(edit self) -> Bool {
  game_number = @latest().contest.game_number()
  at = @positions[..@positions.size - 1].find_last_where(position => {
    position.contest.game_number() == game_number and position.contest.to_move() == :human
  }) else return false

  @positions.truncate(at + 1)

  // Nobody can count this high by playing, but a saved file can say anything.
  @taken_back = @taken_back.saturating_add(1)
  true
}
