// The screen and the keys while a game is being played.
import extra/term_ui as ui
import extra/tui { Key, Style }
import ./board { Scene }
import ./computer { Level }
import ./contest { Contest }
import ./game { Side }
import ./history { History }
import ./hold { Hold }
import ./keys
import ./layout
import ./play { Play }
import ./report { letter, side_name }
import ./river { Direction }
import ./scores
import ./shoal
import ./swim { Swim }

// The computer pauses, so that the player can see their own move first.
pub const computer_pause = 450ms

const frame_time = 45ms

const arrows: [(Key, Direction, Swim); 4] = [
  (:right, :upstream, :upstream),
  (:left, :downstream, :downstream),
  (:up, :north, :north),
  (:down, :south, :south),
]

table key_help(side: Side) -> Str {
  :shoal  => "a-l pick   arrows swim   r ride the wake   Space wait"
  :hunter => "arrows steer   l lunge   t thrash   Enter confirm"
}

// A screen that the player can ask to leave play for.
pub type Exit = look_back | menu

pub fn show(edit play: Play, edit hold: Hold) -> Exit? {
  // No key makes the player's move while the screen says that it's the computer's.
  claim if old hold.blocks_moves() or old play.contest().to_move() == :computer {
    History.play never called
  }

  // However the computer's turn ends, the screen stays in it.
  claim if old play.contest().to_move() == :computer and play.contest().to_move() != :computer {
    hold.turn_to_draw() is not none
  }

  may_move = not hold.blocks_moves() and play.contest().to_move() == :human
  if hold.turn_to_draw() is some(turn) { draw(turn) } else { draw(play) }
  if play.glide is not none and ui.every("glide", frame_time) { play.advance_glide() }
  if keys.is_pressed(:char('u')) {
    if play.contest().to_move() == :computer { hold.begin(play) }
    play.take_back()
  }

  if not play.contest().game.is_over() {
    play_turn(edit play, edit hold, may_move)
  } else if hold.turn_to_draw() is none {
    wants_new_match = scores.show(edit play)
    if wants_new_match { return :menu }
  }

  if keys.is_pressed(:char('v')) { :look_back } else { none }
}

// Takes the player's keys, and makes the computer's move once its pause is over.
fn play_turn(edit play: Play, edit hold: Hold, may_move: Bool) {
  match play.contest().human_side {
    :shoal => shoal_keys(edit play, may_move)
    :hunter => hunter_keys(edit play, may_move)
  }

  if keys.is_pressed(:escape) { play.cancel() }
  if play.contest().to_move() == :computer and ui.after("computer", computer_pause) {
    hold.begin(play)
    play.move_computer()
  }
}

fn draw(play: Play) {
  contest = play.contest()
  title = "Game {contest.game_number()} of 2: you are {side_name(contest.human_side)}"
  layout.header(title, contest, play.level())
  layout.river(scene(play))
  news(play)
  if contest.game.is_over() { return }

  ui.spacer()
  if play.notice is some(notice) {
    ui.label(notice, style: Style { color: :red, bold: true })
  } else {
    ui.label(prompt(play), style: Style { bold: true })
  }

  layout.help_line(key_help(contest.human_side))
  layout.help_line("u take back   v look back   ? rules   q quit")
}

fn scene(play: Play) -> Scene {
  // While the shoal chooses, it gets the real position with its marks, whatever else is going on.
  claim if play.contest().human_side is :shoal and play.contest().to_move() == :human {
    result.shows_danger and result.game == play.contest().game and result.glide == play.glide
  }

  game = play.contest().game
  Scene {
    ..Scene.of(play.contest()),
    game: play.preview?.game else game,
    flow_of: (play.glide?.from else game).hunter,
    glide: play.glide,
    selected: play.selection.ids,
  }
}

fn news(play: Play) {
  // A preview is worded just as the news will word that stroke.
  claim if play.preview is some(shown) {
    words = report.describe(play.contest().game, :stroke(shown.stroke), shown.game)
    ui.text("Preview: {words}") called
  }

  if play.preview is some(preview) {
    outcome = report.describe(play.contest().game, :stroke(preview.stroke), preview.game)
    ui.text("Preview: {outcome}", style: Style { color: :cyan })
  } else {
    // The scores need the room once the game is over.
    for line in play.history.news().last_items(if play.contest().game.is_over() { 1 } else { 2 }) {
      ui.text(line)
    }
  }
}

fn prompt(play: Play) -> Str {
  if play.contest().to_move() == :computer { return "The computer is moving…" }
  match play.contest().human_side {
    :hunter if play.preview is none => "Choose a stroke, to see what it would do."
    :hunter => "Press the same key again, or Enter, to make this stroke. Esc drops it."
    :shoal if play.selection.ids.is_empty() =>
      "Type a fish's letter, or the letters at both ends of a touching line."
    :shoal if play.can_ride() => "You're in the wake! Press r to ride it three squares upstream."
    :shoal => "Swim with the arrows, or pick other fish. The jaw threatens the ! squares."
  }
}

// These two listen even while nothing may move, since a key only reaches a handler that the last
// frame had, and the first frame of the player's turn is drawn while the hold is still on.
fn shoal_keys(edit play: Play, may_move: Bool) {
  claim if not may_move {
    History.play never called and play.contest() == old play.contest()
  }

  for id in 0..shoal.size {
    if keys.is_pressed(:char(letter(id).lower_ascii())) { play.pick(id) }
  }

  for (key, _, swim) in arrows {
    if keys.is_pressed(key) and may_move { play.swim(swim) }
  }

  if keys.is_pressed(:char('r')) and may_move { play.swim(:ride) }
  if keys.is_pressed(:char(' ')) and may_move { play.wait() }
}

fn hunter_keys(edit play: Play, may_move: Bool) {
  claim if not may_move { History.play never called and identical(play, old play) }

  for (key, direction, _) in arrows {
    if keys.is_pressed(key) and may_move { play.steer(direction) }
  }

  if keys.is_pressed(:char('l')) and may_move { play.try_stroke(:lunge) }
  if keys.is_pressed(:char('t')) and may_move { play.try_stroke(:thrash) }
  if keys.is_pressed(:enter) and may_move { play.confirm() }
}
