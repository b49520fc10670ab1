// The screens that are only read: the menu and the rules.
import extra/term_ui as ui
import extra/tui { Style }
import ./computer { Level }
import ./layout
import ./report { side_name }
import ./save_file { FileKind }

const spinosaurus: [Str; 6] = [
  `                            .|||||.`,
  `             ____          /|||||||\`,
  `      ______/ o  \___     /|||||||||\`,
  `     <vvvvvv         '---'           '--.____`,
  `      '^^^^^^--.__                      ___  '--..__`,
  `                  '-//-----------\\---''   ''''---''`,
]

const rules: [(Str, Str); 12] = [
  (
    "Aim",
    "Twelve sawfish try to swim off the right edge before night falls, in 40 turns. Play both sides. Whoever gets more fish through wins.",
  ),
  (
    "Swim",
    "Each turn, the shoal waits, or moves one fish or one straight line of touching fish a square up, down, left or right.",
  ),
  (
    "Stroke",
    "Then the hunter paddles one square, lunges two, backs up one, thrashes in place, or turns about its sail. It can't turn twice running.",
  ),
  (
    "Jaw",
    "A fish is caught only where the jaw lands. A fish that would be left under the sail or the tail blocks the stroke.",
  ),
  (
    "Flow",
    "Every stroke moves fish along the arrows, as they were before it: out from the flanks, and in behind the tail.",
  ),
  (
    "Jam",
    "Two fish sent toward one square both stay put. So does one that's sent into a bank, the hunter, or a square that held a fish.",
  ),
  (
    "Ride",
    "A fish in the wake (~) may ride three squares upstream through clear water, and can take its whole line along.",
  ),
  ("!", "These marks show the shoal where the jaw can reach with its next stroke."),
  ("u", "Take back your last move and its reply, as far as this game's start."),
  ("v", "Look back: Left and Right step, Up and Down find catches and escapes."),
  ("c", "Continue from the menu. The match is saved after every move."),
  ("1-3", "Between the games, choose the next game's level: easy, normal or hard."),
]

const flow_diagram: [Str; 3] = [
  "↘  ↘  ↘   ↑    ↑    ↑ ",
  "→  →  →  tail sail jaw",
  "↗  ↗  ↗   ↓    ↓    ↓ ",
]

const heading = Style { color: :numbered(202), bold: true }

pub fn menu(level: Level, file: FileKind) {
  ui.column(gap: 1, padding: (12, 1), () => {
    ui.label("SPINOSAURUS AND THE SHOAL", style: heading, align: :center)
    ui.column(() => {
      for row in spinosaurus { ui.label(row, style: Style { color: :green }) }
      ui.label("~".repeat(56), style: Style { color: :blue })
      ui.label(" ><°>┼┼   ><°>┼┼          ><°>┼┼              ><°>┼┼", style: Style {
        color: :cyan,
      })
    })

    ui.column(() => {
      ui.label("s   Start as the spinosaurus, and hunt")
      ui.label("f   Start as the fish, and slip past upstream")
      offer(file)
    })

    ui.label("Then swap sides, and see who got more fish through.")
    ui.row(gap: 1, () => {
      ui.label("The computer:")
      for at, choice in Level.all {
        ui.label(" {at + 1} {choice.name} ", style: Style { reverse: choice == level })
      }
    })

    layout.help_line("? rules   q quit")
  })
}

fn offer(file: FileKind) {
  match file {
    :saved_match(history) => {
      contest = history.latest().contest
      turns = contest.game.turns_left.with_noun("turn", "turns")
      ending = if contest.outcome() is none { "" } else { ", and the match is over" }
      ui.label("c   Continue game {contest.game_number()} as {side_name(contest.human_side)}")
      ui.label("    Level {history.level().name}, {turns} left{ending}")
    }
    :unreadable =>
      ui.label("The saved match can't be read.", style: Style { color: :red, bold: true })
    :missing => {}
  }
}

pub fn how_to_play() {
  ui.label("HOW TO PLAY", style: heading, align: :center)
  for (name, rule) in rules {
    ui.row(() => {
      ui.label(name, style: heading, width: :fixed(8))
      ui.text(rule, width: :fill)
    })
  }

  ui.spacer()
  for row in flow_diagram { ui.label(row, style: Style { color: :cyan }, align: :center) }
  layout.help_line("Esc back")
}
