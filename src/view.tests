import ./play_view { computer_pause }

type Screen { app: App, session: ui.Session, text: Text = "" }

fn Screen.new(seed: u64 = 1, size: (Int, Int) = (80, 24)) -> Screen {
  var opened = Screen { app: App.new(seed), session: ui.Session.new(size) }
  opened.render()
  opened
}

fn Screen.render(edit self) {
  @text =
    @session.render((edit provider) => with ui.View = edit provider { show(edit @app) }).text()
}

// Types the keys, and then lets the computer move.
fn Screen.press(edit self, keys: Str) {
  @session.send_keys(keys)
  @render()
  @session.advance(computer_pause)
  @render()
}

fn Screen.press_until(edit self, keys: Str, text: Str) {
  for _ in 0..40 { @press(keys) }
  expect @text.contains(text)
}

test "a player who does nothing on either side loses the match" {
  var seen = Screen.new()
  seen.press("1f")
  expect seen.app.play?.level == :easy and seen.text.contains("Game 1 of 2: you are the shoal")
  seen.press_until(" ", "Your shoal:        0 got through")
  seen.press("s")
  expect seen.text.contains("Game 2 of 2: you are the spinosaurus")
  expect seen.text.contains("You got 0 through")
  seen.press_until("tt", "The computer wins the match.")
  seen.press("n")
  expect seen.text.contains("Start as the fish")
}

test "the rules fit on the screen, and the game is still there after them" {
  var seen = Screen.new()
  seen.press("fac")
  before = seen.text
  seen.press("?")
  expect seen.text.contains("whole line along.") and seen.text.contains("Esc back")
  seen.press(" ")
  seen.press("\x1b")
  expect seen.text == before
}

test "quitting in the middle of a match asks first" {
  var seen = Screen.new()
  seen.press("sqny")
  expect not seen.session.has_quit()
  seen.press("qy")
  expect seen.session.has_quit()
}

test "a small window says what it needs" {
  expect Screen.new(size: each((79, 24), (80, 23))).text.contains("at least 80 by 24")
}

test "a screen of any size can be drawn" (columns: u8, rows: u8) {
  var seen = Screen.new()
  seen.press("f")
  seen.session.resize((Int(columns), Int(rows)))
  seen.render()
}

test "no keys cause a panic, or a tally other than twelve" (seed: u64, choices: List<u8>) {
  var seen = Screen.new(seed)
  seen.press(if seed % 2 == 0 { "s" } else { "f" })
  for choice in choices.first_items(60) {
    events = seen.session.active_events()
    seen.session.send_event(events[choice % events.size])
    seen.press("")
    if seen.text.lines().first_where(line => line.starts_with("Swimming")) is some(tally) {
      expect tally.words().filter_map(word => word.to_int())[..3].sum() == 12
    }
  }
}

test "a match is played at the level that was chosen on the menu" {
  (keys, level) =
    each(("", Level.normal), ("1", Level.easy), ("32", Level.normal), ("3", Level.hard))
  var seen = Screen.new()
  seen.press(keys + each("s", "f"))
  expect seen.app.play?.level == level
}
