// The screen and the keys for looking back through a match. It can only read the match.
import extra/term_ui as ui
import ./board { Scene }
import ./history { History, Position }
import ./keys
import ./layout

// Shows the position at `at`, and returns the one to show next, or none to return to play.
pub fn show(history: History, at: Size) -> Size? {
  claim if result is some(next) { next < history.positions.size }

  positions = history.positions
  contest = positions[at].contest
  layout.header(title(positions, at), contest, history.level_at(at))
  layout.river(Scene.of(contest))
  if positions[at].words is some(words) { ui.text(words) }
  ui.spacer()
  layout.help_line("Left, Right step   Up, Down jump to a catch or an escape")
  layout.help_line("Esc or v return to play   ? rules   q quit")

  var next: Size? = at
  if keys.is_pressed(:left) and at > 0 { next = at - 1 }
  if keys.is_pressed(:right) and at + 1 < positions.size { next = at + 1 }
  if keys.is_pressed(:up) {
    next = departures(positions).filter(other => other < at).max() else at
  }

  if keys.is_pressed(:down) {
    next = departures(positions).filter(other => other > at).min() else at
  }

  if keys.is_pressed(:escape) or keys.is_pressed(:char('v')) { next = none }
  next
}

fn title(positions: [Position], at: Size) -> Text {
  game_number = positions[at].contest.game_number()
  move = positions[..at].count(position => position.contest.game_number() == game_number)
  moves = positions.count(position => position.contest.game_number() == game_number) - 1
  "Looking back: game {game_number}, move {move} of {moves}"
}

// The positions at which a fish has just been caught or got through.
fn departures(positions: [Position]) -> List<Int> {
  claim every at in result { at < positions.size }

  swimming = positions.map(position => position.contest.game.shoal.swimming())
  var found = List<Int>()
  for at in 1..positions.size {
    if swimming[at] < swimming[at - 1] { found.push(at) }
  }

  found
}
