// A match in progress, as the player handles it. This module knows nothing about the screen.
import ./computer { Level }
import ./contest { Contest }
import ./game { Game, Move, Refusal, Side }
import ./glide { Glide }
import ./history { History, Start }
import ./hunter { Stroke }
import ./report
import ./river { Direction, left_of, right_of }
import ./selection { Selection }
import ./shoal { FishId }
import ./swim { Swim, SwimRefusal, swim_refusal }

// A stroke that the player is looking at, and the position that it would lead to.
pub data Preview { stroke: Stroke, game: Game }

pub type Play {
  pub readonly history: History,
  pub readonly selection: Selection,
  pub readonly preview: Preview? = none,
  pub readonly glide: Glide? = none,

  // Why the player's last key did nothing.
  pub readonly notice: Text? = none,

  // Whether the history has changed since a save was last tried.
  pub readonly is_save_due: Bool = false,
}
  // Every change to the history makes a save due, and nothing else does.
  claim every method except [mark_save_tried] {
    @is_save_due == (old @is_save_due or not identical(@history, old @history))
  }

  // A level holds for the whole of its game.
  claim every method except [swap_sides] { @level() == old @level() }

  // The second game's level is the last one chosen, unless a take-back drops that choice.
  claim every method except [choose_second_level, take_back] {
    @history.levels.second == old @history.levels.second
  }

  // Nothing but the swap leads from one game to the other.
  claim every method except [swap_sides] { @contest().is_same_round_as(old @contest()) }

  // Nobody gets two moves, or one that isn't allowed.
  claim every method except [swap_sides, take_back] {
    is_at_most_a_move(old @contest().game, @contest().game)
  }

  // The player can't move for the computer.
  claim every method except [move_computer, swap_sides, take_back] {
    if old @contest().to_move() != :human { @contest() == old @contest() }
  }

  // The player never makes a stroke unseen, whichever action it comes by.
  claim every method except [make, move_computer, swap_sides, take_back] {
    if @contest().human_side is :hunter and @contest() != old @contest() {
      (old @preview)?.game == @contest().game
    }
  }

  // The news of a stroke that the player has made is in the words of its preview.
  claim every method except [make, move_computer, swap_sides, take_back] {
    if old @preview is some(shown) and @contest() != old @contest() {
      @history.news().last()
        == report.describe(old @contest().game, :stroke(shown.stroke), shown.game)
    }
  }

  // Only asking for a move uses up a turn. A pick, Esc or the end of a glide doesn't.
  claim every method except [
    make,
    move_computer,
    swap_sides,
    take_back,
    swim,
    wait,
    try_stroke,
    steer,
    confirm,
  ] { @contest() == old @contest() }

  // A preview is never stale: it's what the player's stroke would do now.
  claim if @preview is some(shown) {
    @contest().human_side is :hunter
      and @contest().game.allows(:stroke(shown.stroke))
      and shown.game == @contest().game.after(:stroke(shown.stroke))
  }

spec fn is_reached_by(move: Move, before: Game, after: Game) -> Bool {
  (after == before.after(move)) catch _ { false }
}

spec fn is_at_most_a_move(before: Game, after: Game) -> Bool {
  after == before or any move: Move { is_reached_by(move, before, after) }
}

pub fn Play.new(side: Side, level: Level, seed: u64) -> Play {
  claim any lane in 1..=5 { result.contest() == Contest.new(side, lane) }

  Play.resume(History.new(Start { side, seed }, level))
}

pub fn Play.resume(take history: History) -> Play { Play { history, selection: Selection.new() } }

pub fn Play.contest(self) -> Contest { @history.latest().contest }
pub fn Play.level(self) -> Level { @history.level() }

pub fn Play.mark_save_tried(edit self) { @is_save_due = false }

fn Play.is_turn_as(self, side: Side) -> Bool {
  claim result
    == (not @contest().game.is_over()
      and @contest().game.to_move == side
      and @contest().human_side == side)

  @contest().to_move() == :human and @contest().human_side == side
}

fn Play.make(edit self, move: Move) {
  proved require @contest().to_move() == :human

  before = @contest().game
  @history.play(move)
  @is_save_due = true
  @selection.follow(@history.latest().contest.game.shoal)

  // A stroke that was previewed has been seen to move already.
  if @preview is none { @glide = Glide { from: before } }
  @preview = none
  @notice = none
}

// This works during the computer's turn too, so that a quick player doesn't lose a line's first
// end.
pub fn Play.pick(edit self, id: FishId) {
  if @contest().game.shoal.fish[id] is :swimming(_) {
    @selection.pick(@contest().game.shoal, id)
    @notice = none
  } else {
    @notice = "Fish {report.letter(id)} has left the river."
  }
}

// If the move was allowed, it has been made. If not, the turn isn't used up, and a notice says why.
spec fn Play.has_tried(self, move: Move, before: Game) -> Bool {
  if before.allows(move) {
    is_reached_by(move, before, @contest().game) and @notice is none
  } else {
    @contest().game == before and @notice is not none
  }
}

pub fn Play.swim(edit self, swim: Swim) {
  claim if old @is_turn_as(:shoal) and old @selection.line(@contest().game.shoal) is some(line) {
    @has_tried(:swim(line, swim), old @contest().game)
  } else {
    @contest() == old @contest()
  }

  if not @is_turn_as(:shoal) { return }
  line = @selection.line(@contest().game.shoal) else {
    @notice = "Pick a fish first, by its letter."
    return
  }

  @make(:swim(line, swim)) catch e {
    match e {
      SwimRefusal(refusal) => @notice = report.swim_refusal_text(refusal)
      Refusal(_) => panic("it's the shoal's turn")
    }
  }

  @selection.close()
}

pub fn Play.can_ride(self) -> Bool {
  game = @contest().game
  line = @selection.line(game.shoal) else return false
  swim_refusal(game.shoal, game.hunter, line, :ride) is none
}

pub fn Play.wait(edit self) {
  claim if old @is_turn_as(:shoal) {
    @has_tried(:wait, old @contest().game)
  } else {
    @contest() == old @contest()
  }

  if not @is_turn_as(:shoal) { return }
  @make(:wait) catch _ { panic("the shoal can always wait") }
  @selection.close()
}

// Previews a stroke, or makes it if it's already being previewed.
pub fn Play.try_stroke(edit self, stroke: Stroke) {
  // The first press never moves. It shows the stroke, or says why that's refused.
  claim if old @is_turn_as(:hunter) and (old @preview)?.stroke != stroke {
    @contest() == old @contest()
      and if @contest().game.allows(:stroke(stroke)) {
        @preview?.stroke == stroke
      } else {
        @preview is none and @notice is not none
      }
  }

  claim if (old @preview)?.stroke == stroke { @has_tried(:stroke(stroke), old @contest().game) }

  if not @is_turn_as(:hunter) { return }
  if @preview?.stroke == stroke { return @confirm() }
  @cancel()
  game = @contest().game.after(:stroke(stroke)) catch e {
    match e {
      Refusal(refusal) => @notice = report.refusal_text(refusal)
      SwimRefusal(_) => panic("a stroke isn't a swim")
    }

    return
  }

  @preview = Preview { stroke, game }
  @glide = Glide { from: @contest().game }
}

// Tries the stroke that heads the way that an arrow key points.
pub fn Play.steer(edit self, direction: Direction) {
  facing = @contest().game.hunter.facing
  @try_stroke(match direction {
    _ if direction == facing => :paddle
    _ if direction == left_of(facing) => :turn_left
    _ if direction == right_of(facing) => :turn_right
    else => :back
  })
}

pub fn Play.confirm(edit self) {
  claim never panics
  claim @contest().game == ((old @preview)?.game else old @contest().game)
  claim if old @preview is not none { @notice is none }

  stroke = @preview?.stroke else return
  @make(:stroke(stroke)) catch _ { panic("only legal strokes are previewed") }
}

pub fn Play.cancel(edit self) {
  @selection = Selection.new()
  @glide = none
  @preview = none
  @notice = none
}

pub fn Play.advance_glide(edit self) {
  if @glide is some(motion) { @glide = motion.next() }
}

pub fn Play.move_computer(edit self) {
  require @contest().to_move() == :computer

  // The computer chooses in the real position, at this game's level.
  claim before computer.choose(game, level, _) {
    game == old @contest().game and level == old @level()
  }

  claim @contest().game != old @contest().game

  @glide = Glide { from: @contest().game }
  @history.reply()
  @is_save_due = true
  @selection.follow(@contest().game.shoal)
  @notice = none
}

pub fn Play.choose_second_level(edit self, level: Level) {
  proved require @contest().can_swap()

  // Choosing draws on no random numbers, and leaves no trace of an earlier choice.
  claim @history.levels.second == level and identical(@history.positions, old @history.positions)

  if level == @history.levels.second { return }
  @history.choose_second_level(level)
  @is_save_due = true
}

pub fn Play.swap_sides(edit self) {
  claim @contest().is_rematch_of(old @contest())
  claim @level() == old @history.levels.second

  // allow(slow-guard): it counts twelve fish, once in a match.
  @history.swap_sides()
  @is_save_due = true
  @cancel()
}

pub fn Play.take_back(edit self) {
  claim History.take_back.calls.size == 1
  claim if @history.positions.size < old @history.positions.size {
    @selection.ids.is_empty() and @preview is none and @notice is none
  } else {
    @notice is not none and identical(self, Play { ..old self, notice: @notice })
  }

  spec before = @history
  prove every at in 0..before.positions.size { before.has_kept_its_round_since(at) } by {
    history.only_the_swap_changes_the_round(before, at)
  }

  if @history.take_back() {
    self = Play { ..Play.resume(@history), is_save_due: true }
  } else {
    @notice = "Nothing to take back."
  }
}
