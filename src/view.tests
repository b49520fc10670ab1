import extra/tui { Color }
import ./computer { Level }
import ./testing/keystrokes { left, right }
import ./testing/memory_file { unwritable }
import ./testing/places { first_scores, screen_at }
import ./testing/screen { Screen }

test "the example in README.md runs as shown" {
  expect Screen.after(["f", "ac", right]).text.lines()[18..22] == [
    "The line ABC swims upstream.",
    "The spinosaurus lunges.",
    "",
    "Swim with the arrows, or pick other fish. The jaw threatens the ! squares.",
  ]
}

test "a player who does nothing on either side loses the match" {
  var seen = Screen.new()
  seen.press("1f", until: :replied)
  expect seen.app.play?.level() == :easy and seen.text.contains("Game 1 of 2: you are the shoal")
  seen.idle_to_scores()
  seen.expect_to_say(["Your shoal:        0 got through"])
  seen.press("s", until: :replied)
  expect seen.text.contains("Game 2 of 2: you are the spinosaurus")
  expect seen.text.contains("You got 0 through")
  seen.idle_to_scores()
  seen.expect_to_say(["The computer wins the match."])
  seen.press("n", until: :replied)
  expect seen.text.contains("Start as the fish")
}

test "in a whole match from the keyboard, the screen shows the real position and the real winner" {
  set_time_limit(120s)

  // These pairings end in each of the three ways. If the computer is retuned, find three that do.
  (menu_keys, skill, lead, headline) = each(
    ("1s", Level.hard, 1, "You win the match!"),
    ("2f", Level.normal, -1, "The computer wins the match."),
    ("1f", Level.easy, 0, "The match is a draw."),
  )

  var seen = Screen.new(file: unwritable)
  seen.press(menu_keys, until: :replied)
  expect seen.finish_match(skill).sign() == lead
  expect seen.text.contains(headline)

  // There's nothing left to give up.
  seen.press("q", until: :replied)
  expect seen.session.has_quit()
}

test "the chosen level is highlighted, and so are the picked fish" {
  var seen = Screen.new()
  expect seen.highlighted() == ["2 normal"]
  seen.press("3", until: :replied)
  expect seen.highlighted() == ["3 hard"]
  seen.press("fac", until: :replied)
  expect seen.highlighted() == ["><A>┼┼", "><B>┼┼", "><C>┼┼"]
}

test "the last five turns are counted in red, in play and in a look back" {
  var seen = screen_at(:shoal)
  for _ in 0..33 { seen.press(" ", until: :replied) }
  for (keys, turns, color) in [
    (" ", 6, Color.usual),
    (" ", 5, Color.red),
    ("v", 5, Color.red),
    (left, 6, Color.usual),
  ] {
    seen.press(keys, until: :replied)
    expect seen.color_of("{turns} turns until night") == color
  }
}

test "no keys cause a panic, or a tally other than twelve" (seed: u64, choices: List<u8>) {
  var seen = Screen.new(seed, file: unwritable)
  seen.press(if seed % 2 == 0 { "s" } else { "f" }, until: :replied)
  for choice in choices.first_items(60) {
    events = seen.session.active_events()
    seen.session.send_event(events[choice % events.size])
    seen.wait_until(:replied)
    if seen.text.lines().first_where(line => line.starts_with("Swimming")) is some(tally) {
      expect tally.words().filter_map(word => word.to_int())[..3].sum() == 12
    }
  }
}

test "a small window says what it needs" {
  expect Screen.new(size: each((79, 24), (80, 23))).text.contains("at least 80 by 24")
}

test "keys do nothing in a small window, and a large one has the same screen in its middle" {
  var seen = screen_at(:preview)
  before = seen.text
  seen.resize(79, 24)
  seen.expect_to_say(["Make the window at least 80 by 24. It's 79 by 24."])
  seen.press("l\r", until: :at_rest)
  seen.resize(100, 30)
  seen.expect_to_say(["Preview: The spinosaurus lunges.", "40 turns until night"])
  expect seen.text.lines()[3..27].join("\n")
    == before.lines().map(row => copy (" ".repeat(10) + row).trim_end()).join("\n")
}

test "a screen of any size can be drawn" (columns: u8, rows: u8) {
  var seen = Screen.new()
  seen.press("f", until: :replied)
  seen.resize(columns, rows)
}

test "quitting in the middle of a match asks first, but only if it isn't saved" {
  expect Screen.after(["s", "q"]).session.has_quit()

  var seen = Screen.new(file: unwritable)
  seen.press("sqny", until: :replied)
  expect not seen.session.has_quit()
  seen.press("qy", until: :replied)
  expect seen.session.has_quit()
}

test "q on the menu quits at once, but between unsaved games it asks" {
  var seen = Screen.new()
  seen.press("q", until: :replied)
  expect seen.session.has_quit()

  seen = first_scores("1f", unwritable)
  seen.press("q", until: :replied)
  expect seen.text.contains("Give up this match?") and not seen.session.has_quit()
}

test "keys don't reach the game from behind the question or the rules" {
  var seen = Screen.new(file: unwritable)
  seen.press(each("s", "f"), until: :at_rest)
  before = seen.text
  seen.press(each("q", "?"), until: :replied)
  seen.press("tta{right} ", until: :replied)
  seen.press("\x1b", until: :replied)
  expect seen.text == before
}
