// The parts that several screens share.
import extra/term_ui as ui
import extra/tui { Style }
import ./board { Scene }
import ./computer { Level }
import ./contest { Contest }

const warning_turns = 5
const title_width = 41

pub fn header(title: Str, contest: Contest, level: Level) {
  game = contest.game
  ui.row(() => {
    ui.label(title, style: Style { bold: true }, width: :fixed(title_width))
    ui.label("Level {level.name}")
    ui.spacer()
    style = Style { color: if game.turns_left <= warning_turns { :red } else { :usual } }
    ui.label("{game.turns_left.with_noun("turn", "turns")} until night", style: style)
  })

  ui.row(() => {
    fish = game.shoal
    ui.label("Swimming {fish.swimming()}   Escaped {fish.escaped()}   Caught {fish.caught()}")
    ui.spacer()
    ui.label(target(contest))
  })
}

// In the second game, this is the number to beat.
fn target(contest: Contest) -> Text {
  is_hunting = contest.human_side is :hunter
  first = contest.shoal_of(if is_hunting { :human } else { :computer }) else return ""
  "{if is_hunting { "You" } else { "The computer" }} got {first.escaped()} through"
}

pub fn river(scene: Scene) {
  ui.canvas(height: :fixed(board.height), (edit frame) => board.draw(edit frame, scene))
}

pub fn help_line(text: Str) { ui.label(text, style: Style { dim: true }) }
