import ./testing/screen { Screen }

test "the rules fit on the screen, and the game is still there after them" {
  var seen = Screen.new()
  seen.press("fac", until: :replied)
  before = seen.text
  seen.press("?", until: :replied)
  expect seen.text.contains("whole line along.") and seen.text.contains("Esc back")
  seen.press(" ", until: :replied)
  seen.press("\x1b", until: :replied)
  expect seen.text == before
}

test "the rules explain the marks, the keys that remember and the levels, with nothing cut off" {
  seen = Screen.after(["?"])
  seen.expect_to_say([
    "!       These marks",
    "u       Take back",
    "v       Look back",
    "c       Continue",
    "1-3     Between the games, choose the next game's level: easy, normal or hard.",
  ])
  expect seen.text.contains("Esc back") and not seen.text.contains("…")
}

test "the rule about jams is shown in full" {
  seen = Screen.after(["?"])
  rule = "Two fish sent toward one square both stay put. "
    + "So does one that's sent into a bank, the hunter, or a square that held a fish."
  expect seen.text.words().list().join(" ").contains(rule)
}
