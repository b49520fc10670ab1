// Taking moves back with u.
import ./testing/keystrokes { down, left, right }
import ./testing/places { first_scores, screen_at }
import ./testing/screen { Screen }

test "u brings back a caught fish, the turns and the news, as far as the start" {
  var seen = Screen.after(["f", "ac{right}", right])
  seen.expect_to_say(["B is caught!", "38 turns"])
  seen.press("u", until: :at_rest)
  seen.expect_to_say(["Swimming 12", "39 turns"])
  expect seen.highlighted().is_empty()
  expect seen.news() == "The line ABC swims upstream. The spinosaurus lunges."
  seen.press("ac{right}", until: :at_rest)
  expect seen.news().ends_with("The spinosaurus paddles. B is caught!")
  seen.press("uu", until: :at_rest)
  seen.expect_same_as(Screen.after(["f"]))
  expect seen.news() == ""
  seen.press("u", until: :at_rest)
  seen.expect_to_say(["Nothing to take back."])
}

test "u while the computer pauses calls off its reply" {
  var seen = screen_at(:computer_moving)
  seen.press("u", until: :at_rest)
  seen.expect_same_as(Screen.after(["f"]))
}

test "u leaves the computer's first move, and brings back whether the hunter may turn" {
  var seen = Screen.after(["s", "u"])
  seen.expect_to_say(["Nothing to take back.", "The line DEF"])
  expect seen.pieces() == Screen.after(["s"]).pieces()
  for keys in [down, down, "tt", "u", left] { seen.press(keys, until: :at_rest) }
  seen.expect_to_say(["39 turns", "You turn slowly: make another stroke before you turn again."])
  seen.press("u{down}", until: :at_rest)
  expect seen.news() == "Preview: The spinosaurus turns left."
}

test "u drops a pick or a preview, unless there's nothing to take back" {
  expect Screen.after(["f", " ", "a", "u"]).highlighted().is_empty()
  expect Screen.after(["f", "a", "u"]).highlighted() == ["><A>┼┼"]
  Screen.after(["s", "tt", "l", "u"]).expect_same_as(Screen.after(["s"]))
  expect Screen.after(["s", "l", "u"]).news() == "Preview: The spinosaurus lunges."
}

test "u reopens a game or the match, but never crosses the swap, and the scores count it" {
  var seen = first_scores("f")
  expect seen.text.contains("u take back   v look back") and not seen.text.contains("taken back")
  seen.press("u", until: :at_rest)
  expect seen.text.contains(" 1 turn until night") and not seen.text.contains("Your shoal")
  seen.press(" ", until: :at_rest)
  seen.expect_to_say(["0 got through, 2 caught, 10 still swimming", "1 move taken back"])
  seen.press("s", until: :at_rest)
  seen.press("u", until: :at_rest)
  seen.expect_to_say(["Nothing to take back.", "Game 2 of 2"])
  seen.idle_to_scores()
  seen.expect_to_say([
    "The computer wins the match.",
    "Computer's shoal:  7 got through",
    "1 move taken back",
  ])

  seen.press("u", until: :at_rest)
  seen.expect_to_say(["Choose a stroke"])
  seen.press("tt", until: :at_rest)
  seen.expect_to_say(["Computer's shoal:  7 got through", "2 moves taken back"])
}
