// Choosing each game's level, on the menu and at the scores.
import ./testing/keystrokes { down, left, right }
import ./testing/memory_file { unwritable }
import ./testing/places { Place, first_scores, screen_at }
import ./testing/screen { Screen }

test "a match is played at the level that was chosen on the menu" {
  (keys, level) =
    each(("", Level.normal), ("1", Level.easy), ("32", Level.normal), ("3", Level.hard))
  var seen = Screen.new()
  seen.press(keys + each("s", "f"), until: :replied)
  expect seen.app.play?.level() == level
}

test "the top row names the level, in play and in a look back" {
  (digit, level) = each(("1", Level.easy), ("", Level.normal), ("3", Level.hard))
  var seen = Screen.after([digit, "s"])
  seen.expect_level(level)
  seen.expect_to_say(["Game 1 of 2: you are the spinosaurus  ", "  40 turns until night"])
  seen.press("v", until: :replied)
  seen.expect_level(level)
}

test "the first scores offer the level that has just been played" {
  (menu_keys, level) = each(("1f", Level.easy), ("f", Level.normal), ("3f", Level.hard))
  seen = first_scores(menu_keys)
  seen.expect_level(level)
  seen.expect_to_say(["Next game: {level.name} (1-3 to change)"])
}

fn expect_reply(edit seen: Screen, keys: Str, reply: Str) {
  seen.press(keys, until: :at_rest)
  expect seen.news().ends_with(reply)
}

test "3 at the scores makes the second game hard, for this match alone" {
  var seen = first_scores("f")
  seen.press("3", until: :handled)
  seen.expect_to_say(["Next game: hard (1-3 to change)"])
  seen.expect_level(:normal)
  seen.press("s", until: :at_rest)
  seen.expect_level(:hard)
  for keys in ["{down}{down}", "ll"] { seen.press(keys, until: :at_rest) }
  expect_reply(edit seen, "{down}{down}", "Fish D swims north.")
  expect_reply(edit seen, "tt", "The line ABC swims upstream.")

  seen.idle_to_scores()
  seen.expect_to_say(["The computer wins the match."])
  seen.wait_until(:at_rest)
  ended = copy seen
  seen.press("1", until: :replied)
  seen.expect_same_as(ended)
  expect not seen.text.contains("Next game")
  seen.press("n", until: :replied)
  expect seen.highlighted() == ["2 normal"]
  seen.press("f", until: :replied)
  seen.expect_level(:normal)
  seen.idle_to_scores()
  seen.expect_to_say(["Next game: normal"])
}

test "choosing the first game's level again is the same as never choosing" {
  var seen = first_scores("f"), straight = first_scores("f")
  for (digit, name) in [("3", "hard"), ("1", "easy"), ("2", "normal")] {
    seen.press(digit, until: :replied)
    seen.expect_to_say(["Next game: {name} (1-3 to change)"])
    seen.expect_level(:normal)
  }

  opening: List<Text> = ["s", down + down, "ll", down + down]
  for turn in 0..=40 {
    seen.press(opening.get(turn) else "tt", until: :at_rest)
    straight.press(opening.get(turn) else "tt", until: :at_rest)
    seen.expect_same_as(straight)
    seen.expect_level(:normal)
    expect seen.file.contents == straight.file.contents
    if turn == 3 { expect seen.news().ends_with("The line DEF swims upstream.") }
    if turn == 4 { expect seen.news().ends_with("The line JKL swims upstream.") }
  }
}

test "the computer hunts at the chosen level too" {
  (lunges, paddles) = ("The spinosaurus lunges.", "The spinosaurus paddles.")
  (digit, replies, caught) = each(
    ("1", [lunges, lunges, "The spinosaurus paddles. B is caught!"], 1),
    ("2", [lunges, lunges, "The spinosaurus backs up."], 0),
    ("", [lunges, paddles, paddles], 0),
  )

  var seen = first_scores("3s")
  seen.expect_to_say(["Next game: hard (1-3 to change)", "Computer's shoal:  9 got through"])
  seen.press("{digit}sa", until: :at_rest)
  for reply in replies { expect_reply(edit seen, right, reply) }
  seen.expect_to_say(["Caught {caught}"])
}

test "3 during the first game doesn't change how the computer plays" {
  var seen = Screen.after(["f", "3", "a", right, right])
  expect_reply(edit seen, right, "The spinosaurus backs up.")
  seen.expect_level(:normal)
}

test "the digits do nothing elsewhere in a match" {
  place = each(
    Place.shoal, :fish_picked, :hunter, :preview, :computer_moving, :first_game_over, :match_over,
  )
  var seen = screen_at(place)
  if place is :first_game_over { seen.press("s", until: :replied) }
  var untouched = copy seen
  seen.press("123", until: :at_rest)
  untouched.wait_until(:at_rest)
  seen.expect_same_as(untouched)
  expect seen.file == untouched.file
}

test "no level is chosen behind the rules, a question or a look back, or by another digit" {
  var seen = first_scores("f", unwritable)
  for keys in [each("?", "q", "v"), "1", "\x1b", "4", "0"] { seen.press(keys, until: :replied) }
  seen.expect_to_say(["Next game: normal (1-3 to change)"])
}

test "the choice outlasts a look back, and quitting and continuing" {
  var straight = first_scores("f")
  straight.press("3", until: :at_rest)
  var seen = straight.reopened()
  seen.expect_to_say(["Continue game 1 as the shoal", "Level normal"])
  seen.press("1cv{left}v", until: :at_rest)
  seen.expect_to_say(["Next game: hard"])
  for keys in ["", "s", "tt"] {
    seen.press(keys, until: :at_rest)
    straight.press(keys, until: :at_rest)
    seen.expect_same_as(straight)
    expect seen.file == straight.file
  }
}

test "every change of the next game's level is saved, even back to the first game's" {
  set_time_limit(120s)
  var seen = first_scores("{each(1..=3)}f")

  // This has every level straight after every level.
  for at in [0, 0, 1, 1, 2, 2, 0, 2, 1, 0] {
    seen.press("{at + 1}", until: :replied)
    var next_run = seen.reopened()
    next_run.press("c", until: :replied)
    next_run.expect_to_say(["Next game: {Level.all[at].name} (1-3 to change)"])
  }
}

test "reopening the first game drops the choice" {
  var seen = first_scores("f")
  seen.press("3u", until: :at_rest)
  if each(false, true) {
    seen = seen.reopened()
    seen.press("c", until: :replied)
  }

  seen.press(" ", until: :at_rest)
  seen.expect_to_say(["Next game: normal"])
  seen.press("s", until: :replied)
  seen.expect_level(:normal)
}

test "the second game keeps its level through take-backs and a restart" {
  var seen = first_scores("f")
  for keys in ["3s", "tt", "uu", down + down, "ll"] { seen.press(keys, until: :at_rest) }
  seen = seen.reopened()
  seen.expect_to_say(["Continue game 2 as the spinosaurus", "Level hard, 38 turns left"])
  expect seen.highlighted() == ["2 normal"]
  seen.press("1c", until: :at_rest)
  seen.expect_level(:hard)
  expect_reply(edit seen, down + down, "Fish D swims north.")
}

test "a look back names the level of the game that it shows" {
  var seen = first_scores("f")
  seen.press("3s", until: :at_rest)
  for (keys, level) in [
    ("v", Level.hard),
    (left, Level.hard),
    (left, Level.normal),
    (right, Level.hard),
  ] {
    seen.press(keys, until: :replied)
    seen.expect_level(level)
  }
}
