import ./glide
import ./testing/keystrokes { right, up }

fn render(edit session: ui.Session, edit play: Play) -> Text {
  // No key waits here, so any hold is dropped at once.
  session
    .render((edit provider) => with ui.View = edit provider {
      var hold = Hold.off
      _ = show(edit play, edit hold)
    })
    .text()
}

// Gives the computer time to move before each group of keys, and the pieces time to arrive after
// it.
fn drawn_in_play(side: Side, groups: [Str]) -> Text {
  var play = Play.new(side, :easy, 1), session = ui.Session.new((80, 24))
  var screen = render(edit session, edit play)
  for keys in groups {
    session.advance(computer_pause)
    _ = render(edit session, edit play)
    session.send_keys(keys, uses_alt: false)
    for _ in 0..glide.frames {
      screen = render(edit session, edit play)
      session.advance(frame_time)
    }
  }

  screen
}

test "letters of either case pick a line, and an arrow moves it" {
  screen = drawn_in_play(:shoal, [each("ac", "CA"), right])
  expect screen.contains("The line ABC swims upstream.") and screen.contains("computer is moving")
  expect screen.contains("><G>┼┼        ><A>┼┼")
}

test "the computer answers, and the turn is counted" {
  screen = drawn_in_play(:shoal, [" ", ""])
  expect screen.contains("The shoal waits.") and screen.contains("39 turns until night")
}

test "a held arrow makes only one move in a turn" {
  expect drawn_in_play(:shoal, ["a{right}{right}{right}"]) == drawn_in_play(:shoal, ["a{right}"])
}

test "a ride outside the wake is refused" {
  expect drawn_in_play(:shoal, ["ar"]).contains("has to be in the wake")
}

test "the hunter sees a stroke before making it" {
  expect drawn_in_play(:hunter, ["l"]).contains("Preview: The spinosaurus lunges.")
  expect drawn_in_play(:hunter, [each("l", "lt")]).contains("40 turns")
  expect drawn_in_play(:hunter, [each("ll", "l\r")]).contains("39 turns")
}

test "a second turn is refused" {
  expect drawn_in_play(:hunter, ["{up}\r", right]).contains("You turn slowly")
}

test "every frame of a game can be drawn, as fish glide out of the river" {
  screen = drawn_in_play(:hunter, List.filled(41, "tt"[..]))
  expect screen.contains("Escaped") and not screen.contains("Escaped 0")
}

test "the last move of a game glides to its end" {
  var play = Play.new(:shoal, :easy, 1), session = ui.Session.new((80, 24))
  while not play.contest().game.is_over() {
    play.wait()
    play.move_computer()
  }

  for _ in 0..glide.frames {
    _ = render(edit session, edit play)
    session.advance(frame_time)
  }

  expect play.glide is none
}

test "r rides exactly when the screen offers a ride" {
  var play = Play.new(:shoal, :easy, 1), session = ui.Session.new((80, 24)), rides = 0
  while not play.contest().game.is_over() {
    for key in "abcdefghijkl".chars {
      play.cancel()
      session.send_keys("{key}")
      is_offered = render(edit session, edit play).contains("Press r to ride")
      session.send_keys("r")
      _ = render(edit session, edit play)
      expect is_offered == (play.contest().game.to_move is :hunter)
      if is_offered {
        rides += 1
        break
      }
    }

    play.wait()
    if play.contest().to_move() == :computer { play.move_computer() }
  }

  expect rides > 0
}

test "Esc drops the picked fish" {
  expect drawn_in_play(:shoal, ["ac", "\x1b", right]).contains("Pick a fish first")
}

test "only the shoal is shown where the jaw threatens" {
  expect drawn_in_play(:shoal, [""]).contains(" !   ! ")
  expect not drawn_in_play(:hunter, [""]).contains(" !   ! ")
}

test "a preview keeps the arrows from before the stroke, which are what moves the fish" {
  var play = Play.new(:hunter, :easy, 1)
  play.move_computer()
  play.try_stroke(:lunge)
  for _ in 0..glide.frames {
    expect scene(play).flow_of == play.contest().game.hunter
    play.advance_glide()
  }
}
