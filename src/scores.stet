// The scores at the end of each game. The keys that leave them aren't used in play, so one that's
// held down can't skip the result.
import extra/term_ui as ui
import extra/tui { Style }
import ./contest { Outcome, Player }
import ./history { History }
import ./keys
import ./layout
import ./play { Play }
import ./shoal { Shoal }

const border = Style { color: :yellow, bold: true }
const name_width = 19
const aside_column = 37

table verdict(outcome: Outcome) -> Str {
  :win  => "You win the match!"
  :loss => "The computer wins the match."
  :draw => "The match is a draw."
}

table shoal_name(player: Player) -> Str {
  :human    => "Your shoal:"
  :computer => "Computer's shoal:"
}

// Returns whether the player has asked for a new match.
pub fn show(edit play: Play) -> Bool {
  proved require play.contest().game.is_over()

  outcome = play.contest().outcome() else {
    between_games(edit play)
    return false
  }

  panel(play.history, "{verdict(outcome)} Press n for a new one, or q to quit.")
  keys.is_pressed(:char('n'))
}

fn between_games(edit play: Play) {
  proved require play.contest().can_swap()

  level_choice = "Next game: {play.history.levels.second.name} (1-3 to change)"
  panel(play.history, "The first game is over. Press s to swap sides.", aside: level_choice)
  if keys.pressed_level() is some(level) { play.choose_second_level(level) }
  if keys.is_pressed(:char('s')) { play.swap_sides() }
}

// Long news leaves the panel only two rows. So `aside` goes beside the shoal that has no result
// yet, and the footer goes on the bottom border.
fn panel(history: History, headline: Str, aside: Str = "") {
  ui.panel(headline, padding: (1, 0), border_style: border, () => {
    for player in Player.all {
      name = shoal_name(player).pad_end(name_width)
      match history.latest().contest.shoal_of(player) {
        some(fish) => ui.label("{name}{tally(fish)}")
        none => ui.label("{name}swims next".pad_end(aside_column) + aside)
      }
    }

    ui.overlay(:below, () => footer(history.taken_back))
  })
}

fn tally(fish: Shoal) -> Text {
  "{fish.escaped()} got through, {fish.caught()} caught, {fish.swimming()} still swimming"
}

fn footer(taken_back: Int) {
  ui.row(() => {
    if taken_back > 0 {
      ui.label(" {taken_back.with_noun("move", "moves")} taken back ")
      ui.label("───", style: border)
    }

    layout.help_line(" u take back   v look back ")
  })
}
