// Runs the whole view with no terminal, on a file in memory. Time passes only when a test waits.
import random
import extra/term_ui as ui
import extra/tui { Color, Run }
import ../app { App }
import ../computer { Level }
import ../contest { Contest }
import ../game { Game }
import ../glide
import ../history { History }
import ../hold
import ../play_view { computer_pause }
import ../record
import ../river { Square }
import ../save_file { SaveFile }
import ../shoal { Shoal }
import ../view
import ./keystrokes { keys_for, letter_at }
import ./marks { marked_squares }
import ./memory_file { MemoryFile }
import ./wording

pub data Screen {
  app: App,
  session: ui.Session,
  file: MemoryFile,
  text: Text = "",
  rows: List<List<Run>> = [],
}

pub fn Screen.new(
  seed: u64 = 1,
  size: (Int, Int) = (80, 24),
  file: MemoryFile = MemoryFile {},
) -> Screen {
  app = with SaveFile = copy file { App.new(seed) }
  var opened = Screen { app, session: ui.Session.new(size), file }
  opened.render()
  opened
}

// Starts with `--seed 3`, and waits until all is at rest after each group of keys.
pub fn Screen.after(groups: [Str], file: MemoryFile = MemoryFile {}) -> Screen {
  var seen = Screen.new(3, file: file)
  for keys in groups { seen.press(keys, until: :at_rest) }
  seen
}

// The menu of the next run, which has another seed.
pub fn Screen.reopened(self) -> Screen { Screen.new(4, file: @file) }

fn Screen.render(edit self) {
  frame = @session.render((edit provider) => with ui.View = edit provider {
    with SaveFile = edit @file { view.show(edit @app) }
  })

  @text = frame.text()
  @rows = frame.runs()
}

// How long a test waits. Each of these includes the ones above it.
pub type Until =
  | handled  // No time passes.
  | shown    // If the computer's turn has just ended, the screen has caught up with that.
  | replied  // The computer's pause is over, and its reply shows if it had one to make.
  | at_rest  // The pieces have stopped gliding.

pub fn Screen.press(edit self, keys: Str, until: Until) {
  @session.send_keys(keys, uses_alt: false)
  @wait_until(until)
}

pub fn Screen.wait_until(edit self, until: Until) {
  match until {
    :handled => @render()
    :shown => {
      @wait_until(:handled)
      if @app.hold.turn_to_draw() is none { return }
      for _ in 0..3 { @wait(hold.beat) }
    }
    :replied => {
      @wait_until(:shown)
      @session.advance(computer_pause)
      @wait_until(:shown)
    }
    :at_rest => for _ in 0..=glide.frames { @wait_until(:replied) }
  }
}

pub fn Screen.wait(edit self, time: Duration) {
  @session.advance(time)
  @render()
}

pub fn Screen.resize(edit self, columns: Int, rows: Int) {
  @session.resize((columns, rows))
  @render()
}

// Waits as the shoal, or thrashes as the hunter, in each turn that's left of this game.
pub fn Screen.idle_to_scores(edit self) {
  keys = if @contest().human_side is :shoal { " " } else { "tt" }
  while not @contest().game.is_over() {
    before = @contest().game
    @press(keys, until: :replied)
    expect @contest().game.turns_left == before.turns_left - 1
  }
}

// Types the moves that a player of this level would choose, and returns how the fish ended.
fn Screen.finish_game(edit self, skill: Level) -> Shoal {
  var rng = random.new(1)
  @wait_until(:at_rest)
  while not @contest().game.is_over() {
    game = @contest().game
    move = computer.choose(game, skill, edit rng)
    @press(keys_for(game, move), until: :handled)
    expect @contest().game == game.after(move)
    @wait_until(:at_rest)
    @expect_to_show(@contest().game)
  }

  @contest().game.shoal
}

fn tally(fish: Shoal) -> Text {
  "{fish.escaped()} got through, {fish.caught()} caught, {fish.swimming()} still swimming"
}

// Plays both games, and returns how many more fish the player got through than the computer.
pub fn Screen.finish_match(edit self, skill: Level) -> Int {
  @wait_until(:at_rest)
  start = @contest()
  first = @finish_game(skill)
  @press("s", until: :replied)
  leader = if start.human_side is :shoal { "You" } else { "The computer" }
  expect @text.contains("{leader} got {first.escaped()} through")
  expect @contest().game.hunter == start.game.hunter

  // The first game's picks and news are gone.
  expect @highlighted().is_empty() and not @text.contains("The spinosaurus ")
  second = @finish_game(skill)

  (mine, theirs) = if start.human_side is :shoal { (first, second) } else { (second, first) }
  expect @text.contains("Your shoal:        {tally(mine)}")
  expect @text.contains("Computer's shoal:  {tally(theirs)}")
  mine.escaped() - theirs.escaped()
}

pub fn Screen.contest(self) -> Contest { @app.play?.contest() else panic("it's on the menu") }

pub fn Screen.history(self) -> History { @app.play?.history else panic("it's on the menu") }

// The words between the river and the prompt or the scores, unwrapped.
pub fn Screen.news(self) -> Text {
  rows = @text.lines()[18..21].filter(row => not row.starts_with("╭") and not row.starts_with("│"))
  rows.join(" ").trim()
}

// The river, with everything blanked but the fish and the hunter.
pub fn Screen.pieces(self) -> Text {
  var picture = ""
  for char in @text.lines()[3..17].join("\n").chars {
    picture.push_char(if char is 'A'..='L' | '▀' | '▄' | '█' | '\n' { char } else { ' ' })
  }

  picture.lines().map(line => line.trim_end()).join("\n")
}

pub fn Screen.marks(self) -> Set<Square> { marked_squares(@text.lines()[2..18]) }

fn Screen.runs(self) -> List<Run> { @rows.flat_map(row => row) }

pub fn Screen.highlighted(self) -> List<Text> {
  @runs().filter(run => run.style.reverse).map(run => copy run.text.trim())
}

pub fn Screen.color_of(self, phrase: Str) -> Color? {
  @runs().first_where(run => run.text.contains(phrase))?.style.color
}

pub fn Screen.expect_to_say(self, phrases: [Str]) { wording.expect_to_say(@text, phrases) }

// The tallies are right, each fish is drawn on its own square, and no other fish is drawn.
pub fn Screen.expect_to_show(self, game: Game) {
  fish = game.shoal
  expect @text.contains(
    "Swimming {fish.swimming()}   Escaped {fish.escaped()}   Caught {fish.caught()}"
  )
  expect @text.lines()[0].contains(" {game.turns_left} turn")
  expect @text.count("┼┼") == fish.swimming()
  for each_fish in fish.fish {
    :swimming(at) = each_fish else continue
    expect @text.lines()[3 + 2 * at.lane].char_list()[7 * at.column + 2] == letter_at(game, at)
  }
}

pub fn Screen.expect_level(self, level: Level) {
  expect @text.lines()[0].contains("  Level {level.name}  ")
}

pub fn Screen.expect_same_as(self, other: Screen) {
  expect @text == other.text and @highlighted() == other.highlighted()
  expect @app.play?.contest() == other.app.play?.contest()
    and @session.has_quit() == other.session.has_quit()
}

pub fn Screen.expect_saved(self) {
  if @app.play is some(play) { expect @file.contents == record.encode(play.history) }
}
