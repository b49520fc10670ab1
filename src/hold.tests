// Keys that are pressed in the computer's turn. Most of these need the real event loop, so they run
// main on a simulated machine.
import random
import sim
import server/scenarios { HostProcess, set_disk_fault, wait }
import ./main as program
import ./testing/keystrokes { down, right }
import ./testing/machine { launch, match_on_disk, press_each_second, text_on, watch }
import ./testing/places { screen_at }
import ./testing/screen { Screen }
import ./testing/wording { expect_to_say, moving }

test "the computer's turn stays on the screen for as long as the program is kept busy" {
  var seen = screen_at(:computer_moving)
  for _ in 0..5 { seen.wait(1s) }
  seen.expect_to_say([moving, "40 turns"])

  // A take-back's save keeps it busy too, even if it comes with the last beat.
  seen.session.advance(beat)
  seen.press("u", until: :handled)
  seen.expect_to_say([moving])
  seen.press(" ", until: :shown)
  seen.expect_same_as(Screen.after(["f"]))
}

// A save syncs twice.
fn slow_saves_to(time: Duration) { set_disk_fault(:slow(time / 2)) }

fn expect_turns_made(game: HostProcess, turns: Int) {
  wait(10s)
  expect text_on(game).contains("{40 - turns} turns until night")
  expect match_on_disk().latest().contest.game.turns_left == 40 - turns
}

test "on a slow disk, an arrow in the computer's turn doesn't swim" with scenarios {
  (save_time, delay) = each((1s, 0ms), (1s, 500ms), (1s, 990ms), (100ms, 0ms), (100ms, 440ms))
  scenarios.run(program.main, autostart: false, () => {
    game = launch("--seed 3 --save match")
    slow_saves_to(save_time)
    _ = press_each_second(game, ["f", "ac"])
    game.type_text(right)
    watch(game, text => text.contains(moving))
    wait(delay)
    expect text_on(game).contains(moving)
    game.type_text(right)
    wait(5s)
    expect_to_say(text_on(game), ["39 turns", "Swimming 12"])

    game.type_text(right)
    watch(game, text => text.contains("The spinosaurus paddles. B is caught!"))
  })
}

test "on a slow disk, the hunter makes no stroke unseen, and q loses nothing" with scenarios {
  scenarios.run(program.main, autostart: false, () => {
    game = launch("--seed 3 --save match")
    slow_saves_to(1s)
    game.type_text("s")
    watch(game, text => text.contains(moving))
    game.type_text("ll")
    wait(5s)
    expect_to_say(text_on(game), ["40 turns", "Choose a stroke, to see what it would do."])

    game.type_text("ll")
    watch(game, text => text.contains("\nThe spinosaurus lunges."))
    game.type_text("q")
    expect game.wait_for_exit(5s) == 0
    expect_to_say(press_each_second(launch("--save match"), ["c"]), [
      "39 turns",
      "The spinosaurus lunges.",
    ])
  })
}

type SaveMillis = Int where 0 <= it <= 2000

test "however slow a save is, keys make no move while the words show, and do once they go" (
  save_millis: SaveMillis,
  is_hunter: Bool,
  seed: u64,
) with scenarios {
  set_time_limit(120s)

  // No program can tell a key that's pressed while a frame is on its way from one just after it.
  sim.set_max_delay(0ms)
  (start, move) = if is_hunter { ("s", "tt") } else { ("f", " ") }
  choices = [move, move, "a", "l", "\r", "r", right, down, "\x1b", "vv", "??", "u"]
  var rng = random.new(seed), turns_made = 2
  scenarios.run(program.main, autostart: false, () => {
    game = launch("--seed 3 --save match")
    _ = press_each_second(game, ["1", start, move])
    slow_saves_to(1ms * save_millis)
    game.type_text(move)
    watch(game, text => text.contains(moving))
    while text_on(game).contains(moving) {
      keys = choices[rng.below(choices.size)]
      game.type_text(keys)
      if keys == "u" { turns_made = max(turns_made - 1, 0) }
      wait(1ms * (1 + rng.below(50 + save_millis / 4)))
    }

    expect_turns_made(game, turns_made)

    // This time, the player is ready to move the moment that the reply shows.
    game.type_text("\x1b{move}")
    watch(game, text => text.contains(moving))
    watch(game, text => not text.contains(moving))
    game.type_text(move)
    expect_turns_made(game, turns_made + 2)
  })
}

test "a key at the very end of the computer's turn doesn't move" with scenarios {
  sim.set_max_delay(0ms)
  delay = 1ms * each(448..=460)
  scenarios.run(program.main, autostart: false, () => {
    game = launch("--seed 3 --save match")
    _ = press_each_second(game, ["f"])
    game.type_text(" ")
    wait(delay)
    expect text_on(game).contains(moving)
    game.type_text(" ")
    expect_turns_made(game, 1)
  })
}

test "picks still work while the reply is being saved" with scenarios {
  scenarios.run(program.main, autostart: false, () => {
    game = launch("--seed 3 --save match")
    slow_saves_to(1s)
    _ = press_each_second(game, ["f", " ", ""])
    expect text_on(game).contains(moving)
    game.type_text("df{right}")
    expect_turns_made(game, 1)
    game.type_text(right)
    watch(game, text => text.contains("The line DEF swims upstream."))
  })
}

test "keys that are pressed before a game's last reply shows don't skip its scores" with scenarios {
  scenarios.run(program.main, autostart: false, () => {
    game = launch("--seed 3 --save match")
    _ = press_each_second(game, ["1f"] + List.filled(39, " "[..]))
    slow_saves_to(1s)
    game.type_text(" ")
    watch(game, text => text.contains(moving))
    game.type_text("3s")
    wait(5s)
    expect_to_say(text_on(game), ["Press s to swap sides.", "Next game: easy"])
  })
}

test "a key that repeats quickly doesn't hold up the reply" with scenarios {
  sim.set_max_delay(0ms)
  scenarios.run(program.main, autostart: false, () => {
    game = launch("--seed 3 --save match")
    game.type_text("f ")
    for _ in 0..250 {
      game.type_text("a")
      wait(2ms)
    }

    expect text_on(game).contains("39 turns")
  })
}
