// A match, with every position that it has passed through.
import random
import ./computer { Level }
import ./contest { Contest }
import ./game { Move, Side }
import ./levels { Levels }
import ./report

// These, the levels and the player's moves decide the whole match. `side` is the player's in the
// first game.
pub data Start { side: Side, seed: u64 }

pub data Position {
  contest: Contest,

  // What the computer's next move will draw on.
  rng: random.Rng,

  // The move that led here, and its words. They're none at the start of a game.
  move: Move? = none,
  words: Text? = none,
}

pub type History {
  pub readonly start: Start,
  pub readonly levels: Levels,
  pub readonly positions: List<Position>,
  pub readonly taken_back: u32 = 0,
}
  // It's what playing straight through gives, whatever was taken back along the way.
  claim not @positions.is_empty() and identical(@positions[0], @start.position())
  claim every at in 1..@positions.size {
    @positions[at].follows(@positions[at - 1], @level_at(at - 1))
  }
  claim every method { @start == old @start and @levels.first == old @levels.first }
  claim every method except [take_back] { @taken_back == old @taken_back }

  // No choice of level stands while the first game is open, and none is made after the swap.
  claim if @latest().contest.game_number() == 1 and not @latest().contest.game.is_over() {
    @levels.other_choice() is none
  }

  claim every method {
    if old @latest().contest.game_number() == 2 { @levels.second == old @levels.second }
  }

// It comes from the one before by a legal move of the player's, the computer's reply or the swap.
spec fn Position.follows(self, before: Position, level: Level) -> Bool {
  move = @move
    else return @contest.is_rematch_of(before.contest)
      and identical(@rng, before.rng)
      and @words is none

  game = before.contest.game
  game.allows(move)
    and ((@contest.game == game.after(move)) catch _ { false })
    and @contest.is_same_round_as(before.contest)
    and @words == report.describe(game, move, @contest.game)
    and if before.contest.to_move() == :human {
      identical(@rng, before.rng)
    } else {
      identical(self, before.after_reply(level))
    }
}

fn Start.position(self) -> Position {
  var rng = random.new(@seed)
  contest = Contest.new(@side, 1 + rng.below(5))
  Position { contest, rng }
}

fn Position.after(self, move: Move) -> Position {
  claim succeeds == @contest.game.allows(move)
  claim if succeeds {
    result.contest.is_same_round_as(@contest) and result.contest.game == @contest.game.after(move)
  }

  var contest = @contest
  contest.play(move)
  Position { contest, rng: @rng, move, words: report.describe(@contest.game, move, contest.game) }
}

fn Position.after_reply(self, level: Level) -> Position {
  require not @contest.game.is_over()

  var rng = @rng
  move = computer.choose(@contest.game, level, edit rng)
  next = @after(move) catch _ { panic("the computer only considers legal moves") }
  Position { ..next, rng }
}

fn Position.after_swap(self) -> Position {
  require @contest.can_swap()

  claim result.contest.is_rematch_of(@contest)

  var contest = @contest
  contest.swap_sides()
  Position { contest, rng: @rng }
}

pub fn History.new(start: Start, level: Level, taken_back: u32 = 0) -> History {
  History { start, levels: Levels.new(level), positions: [start.position()], taken_back }
}

pub fn History.latest(self) -> read Position { @positions[@positions.size - 1] }

// The level of the game that this position is in.
pub fn History.level_at(self, at: Size) -> Level {
  @levels.of_game(@positions[at].contest.game_number())
}

pub fn History.level(self) -> Level { @level_at(@positions.size - 1) }

// This game's last two moves, in words.
pub fn History.news(self) -> List<Text> {
  latest = @latest().words else return []
  if @positions[@positions.size - 2].words is some(earlier) { [earlier, latest] } else { [latest] }
}

pub fn History.play(edit self, move: Move) {
  proved require @latest().contest.to_move() == :human

  @positions.push(@latest().after(move))
}

pub fn History.reply(edit self) {
  require @latest().contest.to_move() == :computer

  @positions.push(@latest().after_reply(@level()))
}

pub fn History.choose_second_level(edit self, level: Level) {
  proved require @latest().contest.can_swap()

  // No position is in the second game yet, so no reply has depended on its level.
  prove every earlier in 0..@positions.size { @has_kept_its_round_since(earlier) } by {
    only_the_swap_changes_the_round(self, earlier)
  }

  @levels.second = level
}

pub fn History.swap_sides(edit self) {
  require @latest().contest.can_swap()

  @positions.push(@latest().after_swap())
}

spec fn History.has_moved_this_game_from(self, at: Int) -> Bool {
  0 <= at < @positions.size - 1
    and @positions[at].contest.to_move() == :human
    and @positions[at].contest.game_number() == @latest().contest.game_number()
}

// Returns to just before the player's last move of this game. Returns false if there's none.
pub fn History.take_back(edit self) -> Bool {
  claim result == any at in 0..(old @positions).size { (old self).has_moved_this_game_from(at) }
  claim if result {
    (old self).has_moved_this_game_from(@positions.size - 1)
      and identical(@positions[..], (old @positions)[..@positions.size])
      and every at in @positions.size..(old @positions).size {
        not (old self).has_moved_this_game_from(at)
      }
  } else {
    identical(self, old self)
  }

  claim if result and old @taken_back < u32.max_value() { @taken_back == old @taken_back + 1 }

  prove every earlier in 0..@positions.size { @has_kept_its_round_since(earlier) } by {
    only_the_swap_changes_the_round(self, earlier)
  }

  game_number = @latest().contest.game_number()
  at = @positions[..@positions.size - 1].find_last_where(position => {
    position.contest.game_number() == game_number and position.contest.to_move() == :human
  }) else return false

  @positions.truncate(at + 1)
  if game_number == 1 { @levels = Levels.new(@levels.first) }

  // Nobody can count this high by playing, but a saved file can say anything.
  @taken_back = @taken_back.saturating_add(1)
  true
}

// Two matches agree for as long as the levels and the player's remaining moves do, however each
// came to be.
pub proof fn same_moves_give_the_same_match(one: History, other: History, at: Size) {
  require one.start == other.start and one.levels.first == other.levels.first
  require at < one.positions.size and at < other.positions.size
  require one.positions[at].contest.game_number() == 1 or one.levels.second == other.levels.second
  require every turn in 0..at {
    if one.positions[turn].contest.to_move() == :human {
      one.positions[turn + 1].move == other.positions[turn + 1].move
    }
  }

  claim identical(one.positions[at], other.positions[at])

  if at > 0 {
    prove one.positions[at].follows(one.positions[at - 1], one.level_at(at - 1))
    prove other.positions[at].follows(other.positions[at - 1], other.level_at(at - 1))
    same_moves_give_the_same_match(one, other, at - 1)
  }
}

// That position is in an earlier game, or has the latest one's sides, lane and first result.
pub spec fn History.has_kept_its_round_since(self, at: Int) -> Bool {
  @positions.get(at) is some(earlier)
    and (earlier.contest.game_number() < @latest().contest.game_number()
      or earlier.contest.is_same_round_as(@latest().contest))
}

pub proof fn only_the_swap_changes_the_round(history: History, at: Size) {
  require at < history.positions.size

  claim history.has_kept_its_round_since(at)
  decreases history.positions.size - at

  if at + 1 < history.positions.size { only_the_swap_changes_the_round(history, at + 1) }
}
