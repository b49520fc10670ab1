import ./testing/keystrokes { down, left, right, up }
import ./testing/places { first_scores, screen_at }
import ./testing/screen { Screen }

test "v steps and jumps through both games, and then returns to the preview" {
  var seen = first_scores("f")
  for keys in ["s", "l"] { seen.press(keys, until: :at_rest) }
  before = copy seen
  for (keys, place) in [
    ("v", "game 2, move 1 of 1"),
    (right, "game 2, move 1 of 1"),
    (left, "game 2, move 0 of 1"),
    (left, "game 1, move 80 of 80"),
    (down, "game 1, move 80 of 80"),
    (up, "game 1, move 8 of 80"),
  ] {
    seen.press(keys, until: :replied)
    expect seen.text.starts_with("Looking back: {place}")
  }

  expect seen.news() == "The spinosaurus paddles. H is caught! C is pushed aside."
  seen.expect_to_say(["Caught 2", "36 turns"])
  for keys in [up, up, "u", "t"] {
    seen.press(keys, until: :replied)
    seen.expect_to_say(["game 1, move 6 of 80", "B is caught!"])
  }

  seen.press(each("\x1b", "v"), until: :replied)
  expect seen.news() == "Preview: The spinosaurus lunges."
  seen.expect_same_as(before)
  expect seen.file == before.file
}

test "nobody moves during a look back, and a line's first end stays picked" {
  var seen = screen_at(:computer_moving)
  seen.press("av", until: :at_rest)
  looking = copy seen
  seen.press("bcdefghijklnrstu \r123", until: :at_rest)
  seen.expect_same_as(looking)
  expect seen.file == looking.file
  seen.press("?", until: :replied)
  seen.expect_to_say(["HOW TO PLAY"])
  seen.press("\x1b", until: :replied)
  seen.expect_to_say(["game 1, move 1 of 1"])
  seen.press("vc", until: :at_rest)
  expect seen.text.contains("39 turns") and seen.highlighted().size == 3
}

test "moves that were taken back can't be looked at" {
  Screen.after(["f", " ", "u", "v{left}{up}"]).expect_to_say(["game 1, move 0 of 0"])
}

test "a look back shows every position of a match, and jumps to every catch and escape" {
  set_time_limit(120s)
  var seen = Screen.new()
  seen.press(each("1s", "1f"), until: :replied)
  _ = seen.finish_match(:normal)
  positions = seen.history().positions
  seen.press("v" + left.repeat(positions.size), until: :replied)
  var eventful = List<Text>()
  for position in positions {
    seen.expect_to_show(position.contest.game)
    expect seen.news() == (position.words else "")
    if seen.news().contains("!") { eventful.push(seen.text) }
    seen.press(right, until: :replied)
  }

  for word in ["caught!", "through!", "game 1", "game 2"] {
    expect eventful.any(text => text.contains(word))
  }

  seen.press(left.repeat(positions.size), until: :replied)
  for text in eventful {
    seen.press(down, until: :replied)
    expect seen.text == text
  }

  seen.press(down, until: :replied)
  for text in reverse eventful {
    expect seen.text == text
    seen.press(up, until: :replied)
  }
}
