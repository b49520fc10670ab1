// A capital does what its small letter does.
import ./save_file { SaveFile }
import ./testing/memory_file { unwritable }
import ./testing/places { Place, screen_at }
import ./testing/screen { Screen }

test "with Caps Lock on, Q quits from the menu" { expect Screen.after(["Q"]).session.has_quit() }

test "a stroke that's previewed in one case is made by the same letter in either" {
  var seen = Screen.after(["S", each("L", "l")])
  expect seen.text.contains("Preview: The spinosaurus lunges.")
  seen.press(each("l", "L"), until: :at_rest)
  expect seen.text.contains("The spinosaurus lunges.") and not seen.text.contains("Preview")
  expect seen.text.contains("39 turns until night")
}

test "with Caps Lock on, R tries to ride, and Q, N and Y ask and answer" {
  var seen = Screen.after(["F", "A", "R"], unwritable)
  expect seen.text.contains("To ride, one of those fish has to be in the wake behind the tail.")
  expect seen.text.contains("40 turns until night")
  playing = seen.text
  seen.press("Q", until: :replied)
  expect seen.text.contains("Give up this match?")
  seen.press("N", until: :replied)
  expect seen.text == playing and not seen.session.has_quit()
  seen.press("QY", until: :replied)
  expect seen.session.has_quit()
}

test "a whole match with Caps Lock on looks the same as one without" {
  set_time_limit(120s)
  var small = Screen.new(3), capital = Screen.new(3)
  for (keys, goal) in [
    ("f", "you are the shoal"),
    (" ", "Press s to swap sides."),
    ("s", "you are the spinosaurus"),
    ("tt", "Press n for a new one"),
    ("n", "Start as the fish"),
  ] {
    for _ in 0..40 {
      small.press(keys, until: :at_rest)
      capital.press(keys.upper_ascii(), until: :at_rest)
      expect capital.text == small.text
      if small.text.contains(goal) { break }
    }

    expect capital.text.contains(goal)
  }
}

test "with Caps Lock on, the help lines still show small letters" {
  (typed, help) = each(
    ("1", "? rules   q quit"),
    (
      "F",
      "a-l pick   arrows swim   r ride the wake   Space wait\nu take back   v look back   ? rules   q quit",
    ),
    (
      "S",
      "arrows steer   l lunge   t thrash   Enter confirm\nu take back   v look back   ? rules   q quit",
    ),
    ("FQ", "│ y quit  n keep playing    "),
  )

  expect Screen.after([typed], unwritable).text.contains(help)
}

const alphabet = "abcdefghijklmnopqrstuvwxyz"

test "on every screen, each capital does what its small letter does" {
  set_time_limit(120s)
  var start = screen_at(each(Place.all))

  // In the middle of an unsaved match, q puts the question on top.
  if start.app.is_mid_match() and each(false, true) {
    with SaveFile = copy unwritable { start.app.save() }
    start.press("q", until: :replied)
  }

  for letter in alphabet.chars {
    var small = copy start, capital = copy start
    small.press("{letter}", until: :replied)
    capital.press("{letter}".upper_ascii(), until: :replied)
    capital.expect_same_as(small)
  }
}

test "typing any of the letters as capitals never changes what happens" (
  seed: u64,
  choices: List<(u8, Bool)>,
) {
  set_time_limit(120s)
  var small = Screen.new(seed, file: unwritable), mixed = Screen.new(seed, file: unwritable)
  for (choice, is_capital) in choices.first_items(60) {
    events = small.session.active_events()
    event = events[choice % events.size]
    small.session.send_event(event)
    if event is :key(:char(letter), :plain) {
      typed = if is_capital { letter.upper_ascii() } else { letter.lower_ascii() }
      mixed.press("{typed}", until: :handled)
    } else {
      mixed.session.send_event(event)
    }

    small.wait_until(:replied)
    mixed.wait_until(:replied)
    mixed.expect_same_as(small)
  }
}
