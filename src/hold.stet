// Keys wait while the computer thinks or a save is made. So when the computer's turn ends, the
// screen goes on showing it until those keys have been handled, and none of them can move.
//
// In each round, `ui.run` reads the clock, fires the timers that are due, handles the keys that
// have come, and then draws. So a timer alone would fire ahead of the waiting keys. A hold lasts
// until one beat has promptly followed another, which shows that the program has caught up.
import extra/term_ui as ui
import ./play { Play }

pub const beat = 5ms

// A longer gap between beats means that the program was busy, and more keys may be waiting.
const longest_gap = 50ms

pub type Hold { play: Play? = none, last_beat: Duration? = none, has_caught_up: Bool = false }

pub fn Hold.new() -> Hold { Hold {} }

pub fn Hold.begin(edit self, play: Play) { self = Hold { play } }

pub fn Hold.restart(edit self) { (@last_beat, @has_caught_up) = (none, false) }

// No key may move. That includes the keys of the last beat's round, which came before it's drawn.
pub fn Hold.is_on(self) -> Bool { @play is not none }

// What to draw in place of the match.
pub fn Hold.shown(self) -> read Play? {
  if not @has_caught_up and @play is some(play) { play } else { none }
}

// Call this first in every pass.
pub fn Hold.update(edit self) {
  now = ui.elapsed()
  if @has_caught_up and @last_beat != now { self = Hold {} }
  if @is_on() and ui.every("hold", beat) {
    @has_caught_up = @last_beat is some(last) and now - last <= longest_gap
    @last_beat = now
  }
}
