// Keys wait while the computer thinks or a save is made. So when the computer's turn ends, the
// screen goes on showing it until those keys have been handled, and none of them can move.
//
// In each round, `ui.run` reads the clock, fires the timers that are due, handles the keys that
// have come, and then draws. So a timer alone would fire ahead of the waiting keys. A hold lasts
// until one beat has promptly followed another, which shows that the program has caught up.
//
// play_view begins a hold and obeys it. Only `update` moves it on from there.
import extra/term_ui as ui
import ./play { Play }

pub const beat = 5ms

// A longer gap between beats means that the program was busy, and more keys may be waiting.
const longest_gap = 50ms

// `turn` is the match as it stood in the computer's turn.
pub type Hold = off | on(turn: Play, stage: Stage)

// A hold goes through these in order, and a save sends it back to the first.
pub type Stage =
  | begun              // No beat has come yet.
  | catching_up(Beat)  // The next beat has to follow this one promptly.
  | caught_up(Beat)    // This one did, and the hold ends with its round.

// When a beat came, and how many saves had been tried by then.
pub type Beat { time: Duration, saves_tried: Int }

pub fn Hold.begin(edit self, turn: Play) { self = :on(turn, :begun) }

// This lasts a round longer than `turn_to_draw`, since the keys of the last beat's round were
// pressed before its frame was drawn.
pub fn Hold.blocks_moves(self) -> Bool { self is not :off }

// The computer's turn, for as long as it's drawn in place of the match.
pub fn Hold.turn_to_draw(self) -> read Play? {
  if self is :on(turn, :begun | :catching_up(_)) { turn } else { none }
}

// Call this first in every pass, whichever screen is showing.
pub fn Hold.update(edit self, saves_tried: Int) {
  :on(_, stage) = edit self else return
  now = Beat { time: ui.elapsed(), saves_tried }

  // More keys may have come during a save, however short it was.
  if stage.last_beat() is some(last) and last.saves_tried != saves_tried { stage = :begun }

  if stage is :caught_up(last) and last.time != now.time {
    self = :off
  } else if ui.every("hold", beat) {
    is_prompt = stage.last_beat() is some(last) and now.time - last.time <= longest_gap
    stage = if is_prompt { :caught_up(now) } else { :catching_up(now) }
  }
}

fn Stage.last_beat(self) -> Beat? {
  match self {
    :begun => none
    :catching_up(last) | :caught_up(last) => last
  }
}
