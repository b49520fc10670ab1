// The `!` marks, as the player sees them.
import random
import ./computer
import ./testing/keystrokes { keys_for }
import ./testing/marks { jaw_reach }
import ./testing/memory_file { unwritable }
import ./testing/screen { Screen }

test "the same four squares stay marked as a line is picked" {
  var seen = Screen.after(["f"])
  marked = seen.marks()
  expect marked.size == 4
  for key in ["a", "c"] {
    seen.press(key, until: :replied)
    expect seen.marks() == marked
  }
}

// Plays the shoal to the end of the game. In each turn it picks fish and lines, drops them, reads
// the rules and has moves refused, and the marks have to be right after every key. It also
// starts to quit, so the match has to be unsaved.
fn swim_checking_marks(edit seen: Screen, seed: u64) {
  var rng = random.new(seed)
  seen.wait_until(:at_rest)
  while not seen.contest().game.is_over() {
    game = seen.contest().game
    expect seen.marks() == jaw_reach(game)
    var letters = "abcdefghijkl".char_list().map(letter => "{letter}")
    rng.shuffle(edit letters)
    for keys in letters + ["??", "qn", "\x1b", "r"] {
      seen.press(keys, until: :replied)
      expect seen.marks() == jaw_reach(game)
    }

    // All but the last of a move's keys pick its fish.
    move = computer.choose(game, :easy, edit rng)
    typed = keys_for(game, move)
    picks = if move is :wait { 0 } else { 2 }
    seen.press(typed[..picks], until: :replied)
    expect seen.marks() == jaw_reach(game)
    seen.press(typed[picks..], until: :at_rest)
  }
}

test "all through a game, the marks show while the shoal chooses, whatever is picked" (seed: u64) {
  set_time_limit(120s)
  var seen = Screen.new(seed, file: unwritable)
  seen.press("1f", until: :replied)
  swim_checking_marks(edit seen, seed)
}

test "the marks show in the second game too, and at every level" {
  set_time_limit(120s)
  var seen = Screen.new(file: unwritable)
  seen.press(each("1s", "2s", "3s"), until: :replied)
  seen.idle_to_scores()
  seen.expect_to_say(["Press s to swap sides."])
  seen.press("s", until: :replied)
  swim_checking_marks(edit seen, 1)
}
