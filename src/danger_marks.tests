// The `!` marks, as the player sees them.
import random
import ./computer
import ./testing/keystrokes { keys_for, left }
import ./testing/marks { jaw_reach }
import ./testing/memory_file { unwritable }
import ./testing/places { first_scores }
import ./testing/screen { Screen }

test "the same four squares stay marked as a line is picked" {
  var seen = Screen.after(["f"])
  marked = seen.marks()
  expect marked.size == 4
  for key in ["a", "c"] {
    seen.press(key, until: :replied)
    expect seen.marks() == marked
  }
}

// Plays the shoal to the end of the game. In each turn it picks fish and lines, drops them, reads
// the rules and has moves refused, and the marks have to be right after every key. It also
// starts to quit, so the match has to be unsaved.
fn swim_checking_marks(edit seen: Screen, seed: u64) {
  var rng = random.new(seed)
  seen.wait_until(:at_rest)
  while not seen.contest().game.is_over() {
    game = seen.contest().game
    expect seen.marks() == jaw_reach(game)
    var letters = "abcdefghijkl".char_list().map(letter => "{letter}")
    rng.shuffle(edit letters)
    for keys in letters + ["??", "qn", "\x1b", "r"] {
      seen.press(keys, until: :replied)
      expect seen.marks() == jaw_reach(game)
    }

    // All but the last of a move's keys pick its fish.
    move = computer.choose(game, :easy, edit rng)
    typed = keys_for(game, move)
    picks = if move is :wait { 0 } else { 2 }
    seen.press(typed[..picks], until: :replied)
    expect seen.marks() == jaw_reach(game)
    seen.press(typed[picks..], until: :at_rest)
  }
}

test "all through a game, the marks show while the shoal chooses, whatever is picked" (seed: u64) {
  set_time_limit(120s)
  var seen = Screen.new(seed, file: unwritable)
  seen.press("1f", until: :replied)
  swim_checking_marks(edit seen, seed)
}

test "the marks show in the second game too, and at every level" {
  set_time_limit(120s)
  var seen = Screen.new(file: unwritable)
  seen.press(each("1s", "2s", "3s"), until: :replied)
  seen.idle_to_scores()
  seen.expect_to_say(["Press s to swap sides."])
  seen.press("s", until: :replied)
  swim_checking_marks(edit seen, 1)
}

test "a look back has the marks in the game where the player led the shoal" {
  seen = Screen.after(["f", " ", "v", left, left])
  seen.expect_to_say(["move 0 of 2"])
  expect seen.marks().size == 4
  expect seen.marks() == jaw_reach(seen.history().positions[0].contest.game)
}

test "a look back has no marks in the game where the player hunted" {
  var seen = Screen.after(["s"])
  for (keys, place) in [("v", "move 1 of 1"), (left, "move 0 of 1")] {
    seen.press(keys, until: :at_rest)
    seen.expect_to_say([place])
    expect seen.marks().size == 0
  }
}

test "a look back across the swap goes by the side in the game that it shows" {
  menu_keys = each("1f", "1s")
  var seen = first_scores(menu_keys)
  seen.press("s", until: :at_rest)
  seen.press("v", until: :handled)
  expect (seen.marks().size > 0) == (menu_keys == "1s")
  seen.press(left.repeat(seen.history().positions.size), until: :handled)
  expect (seen.marks().size > 0) == (menu_keys == "1f")
}
