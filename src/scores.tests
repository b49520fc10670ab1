import ./record
import ./river { Direction }
import ./testing/keystrokes { arrow, down, left, right, up }
import ./testing/places { first_scores, screen_at }
import ./testing/screen { Screen }
import ./board

test "the keys of play can't skip a game's result" {
  var seen = screen_at(:first_game_over)
  ended = seen.contest()
  seen.press("abcdefghijklrtn \r{arrow(each(Direction.all))}", until: :replied)
  expect seen.contest() == ended
}

test "the keys of play can't skip the match's result" {
  var seen = screen_at(:match_over)
  ended = seen.contest()
  seen.press("abcdefghijklrtt \r{right}{left}{up}{down}", until: :replied)
  expect seen.contest() == ended and seen.text.contains("Press n for a new one")
}

test "the scores keep their count when long news pushes them to the last row" {
  var seen = Screen.after(["f", " ", "u"])
  history = seen.history()
  frame = seen.session.render((edit provider) => with ui.View = edit provider {
    ui.spacer()
    panel(history, "")
  })

  expect frame.text().lines()[23].contains("1 move taken back")
}

test "the choice fits below the longest news, with the largest take-back count" {
  // This names all twelve fish, and everything that a stroke can do to them.
  longest = "The spinosaurus turns right. A is caught! B, C, D are pushed aside. "
    + "E, F, G, H are pulled along. I, J, K, L jam and stay put."
  var seen = first_scores(each("f", "s"))
  contents = seen.file.contents else panic("it wasn't saved")
  history = record.decode(contents.replace(`"taken_back":0`, `"taken_back":4294967295`))
    else panic("it didn't open")
  var play = Play.resume(history)
  frame = seen.session.render((edit provider) => with ui.View = edit provider {
    layout.header("", history.latest().contest, history.level())
    for _ in 0..board.height { ui.label("~") }
    ui.text(longest)
    _ = show(edit play)
  })

  for text in ["jam and stay put.", "still swimming", "Next game: normal (1-3 to change)"] {
    expect frame.text().contains(text)
  }

  expect frame.text().lines()[23].contains("moves taken back ─── u take back   v look back")
}
