// Continuing a saved match with c.
import random
import ./computer
import ./testing/keystrokes { keys_for, left, up }
import ./testing/memory_file { MemoryFile }
import ./testing/places { screen_at }
import ./testing/screen { Screen }

test "c continues at the match's own level and seed, as if there had been no break" {
  var straight = Screen.after(["s", "ll", "ll"])
  var seen = straight.reopened()
  seen.expect_to_say(["c   Continue game 1 as the spinosaurus", "Level normal, 38 turns left\n"])
  seen.press("3c", until: :at_rest)
  seen.expect_same_as(straight)
  expect seen.file == straight.file
  for turn in 0..38 {
    keys = if turn == 0 { left + left } else { "tt" }
    seen.press(keys, until: :at_rest)
    straight.press(keys, until: :at_rest)
    seen.expect_same_as(straight)
    if turn == 0 {
      expect seen.news() == "The spinosaurus paddles. B is caught! The line DEF swims upstream."
    }
  }
}

test "after c, taking back and looking back reach as far as before" {
  var seen = Screen.after(["s", "ll", "ll"]).reopened()
  seen.press("c{left}{left}", until: :at_rest)
  seen.press("v{left.repeat(7)}", until: :replied)
  seen.expect_to_say(["game 1, move 0 of 7"])
  seen.press("vuuu", until: :at_rest)
  seen.expect_same_as(Screen.after(["s"]))
}

test "a match that was left during the computer's pause gets its reply" {
  var seen = screen_at(:computer_moving).reopened()
  seen.press("c", until: :at_rest)
  seen.expect_same_as(Screen.after(["f", " "]))
}

test "a finished match opens at its result, with its take-back count" {
  var ended = screen_at(:match_over)
  ended.press("utt", until: :at_rest)
  var seen = copy ended
  if each(true, false) { seen.press("n", until: :replied) } else { seen = ended.reopened() }
  seen.expect_to_say(["Continue game 2 as the spinosaurus", "Level easy", "the match is over"])
  seen.press("c", until: :replied)
  seen.expect_same_as(ended)
  seen.expect_to_say(["1 move taken back"])
}

test "the menu offers no c without a match, and complains only if there's a file" {
  whole = Screen.after(["s", "ll", "ll"]).file.contents else panic("it wasn't saved")
  files: List<Text?> = [none, "", "hello", whole[..whole.size / 2]]
  file = MemoryFile { contents: each(files) }
  var seen = Screen.after(["c"], file)
  expect seen.app.play is none and not seen.text.contains("Continue") and seen.file == file
  expect seen.text.contains("The saved match can't be read.") == (file.contents is not none)
}

test "c continues what another copy has saved since the menu opened" {
  var seen = screen_at(:saved_match)
  other = Screen.after(["s", "ll"])
  seen.file = other.file
  seen.press("c", until: :replied)
  seen.expect_same_as(other)
}

test "c stays on the menu if the file has gone since the menu opened" {
  var seen = Screen.after(["f", " ", "q"]).reopened()
  seen.expect_to_say(["Continue"])
  seen.file.contents = none
  seen.press("c", until: :at_rest)
  seen.expect_to_say(["Start as the fish"])
  expect not seen.text.contains("Continue") and seen.file.contents is none
}

test "after any detours, a match is what its remaining moves give straight through" (seed: u64) {
  set_time_limit(120s)
  var seen = Screen.new(seed), rng = random.new(seed), taken_back = 0, moves_this_game = 0
  var remaining: List<Text> = [if seed % 2 == 0 { "1s" } else { "1f" }]
  swap_keys = ["s", "1s", "2s", "3s"][rng.below(4)]
  seen.press(remaining[0], until: :replied)
  while seen.contest().outcome() is none {
    game = seen.contest().game
    keys: Text = if game.is_over() {
      swap_keys
    } else {
      keys_for(game, computer.choose(game, :easy, edit rng))
    }

    moves_this_game = if game.is_over() { 0 } else { moves_this_game + 1 }
    remaining.push(keys)
    seen.press(keys, until: :handled)

    // A detour may come before the reply or after it.
    while rng.below(3) == 0 {
      if rng.below(2) == 0 { seen.wait_until(:replied) }
      match rng.below(3) {
        0 => {
          seen.press("u", until: :replied)
          if moves_this_game == 0 { continue }
          _ = remaining.pop()
          (moves_this_game, taken_back) = (moves_this_game - 1, taken_back + 1)
        }
        1 => seen.press("v{up}u{left} v", until: :replied)
        else => {
          seen = seen.reopened()
          seen.press("3c", until: :replied)
        }
      }
    }

    seen.wait_until(:replied)
  }

  var straight = Screen.new(seed)
  for keys in remaining { straight.press(keys, until: :replied) }
  expect seen.contest() == straight.contest()
  expect seen.file.contents
    == straight.file.contents?.replace(`"taken_back":0`, "\"taken_back\":{taken_back}")
}
