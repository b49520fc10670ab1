// These tests run the real main on a simulated machine, with a disk of its own.
import random
import sim
import extra/tui
import server/scenarios {
  HostProcess, main_host, read_file, remove_file, set_disk_fault, start_command, wait, write_file,
}
import ./history { Setup }
import ./main as program
import ./testing/keystrokes { down, left, right }
import ./testing/wording { expect_saved_unasked, expect_to_say, moving, question, warning }

fn screen(game: HostProcess) -> Text {
  var pane = tui.Pane.new(80, 24, 0)
  _ = pane.push(game.terminal_output().bytes)
  pane.frame(0).text()
}

// Waits for the player's turn after each group of keys, and returns the screen.
fn press(game: HostProcess, groups: [Str]) -> Text {
  for keys in groups {
    game.type_text(keys)
    wait(1s)
  }

  screen(game)
}

fn launch(arguments: Str) -> HostProcess {
  game = start_command(arguments, has_terminal: true)
  wait(1s)
  game
}

test "a match continues after q or a kill" with scenarios {
  is_killed = each(false, true)
  scenarios.run(program.main, autostart: false, () => {
    first = launch("--seed 3 --save match")
    _ = press(first, ["s", "ll", "ll"])
    if is_killed { first.signal(:kill) } else { first.type_text("q") }
    expect first.wait_for_exit(1s) == if is_killed { 137 } else { 0 }

    second = launch("--seed 4 --save match")
    expect screen(second).contains("game 1 as the spinosaurus")
    expect screen(second).contains("normal, 38 turns")
    expect press(second, ["f"]).contains("Replace the saved match?")
    expect press(second, ["n", "3", "c", left, left])
      .contains("The spinosaurus paddles. B is caught!\nThe line DEF swims upstream.")
  })
}

test "a file that can't be read stays until y, and then the next run can continue" with scenarios {
  contents: Text = each("hello", "x".repeat(max_bytes + 1))
  scenarios.run(program.main, autostart: false, () => {
    write_file("match", contents)
    game = launch("--seed 3 --save match")
    expect press(game, ["c", "f", "n"]).contains("The saved match can't be read.")
    expect read_file("match") == contents
    _ = press(game, ["f", "y", "q"])
    expect press(launch("--save match"), ["c"]).contains("40 turns until night")
  })
}

test "play goes on while the folder is missing, and is saved once it's there" with scenarios {
  scenarios.run(program.main, autostart: false, () => {
    game = launch("--seed 3 --save later/match")
    expect not screen(game).contains("Continue") and not screen(game).contains("saved")
    expect press(game, ["f", " "]).contains("Not saved") and screen(game).contains("39 turns")
    expect press(game, ["q"]).contains("Give up this match?")
    main_host().run_function(() => io.make_folders("later"))
    expect not press(game, ["n", " "]).contains("Not saved")
    game.type_text("q")
    expect game.wait_for_exit(1s) == 0
    expect press(launch("--save later/match"), ["c"]).contains("38 turns until night")
  })
}

test "without --save, the match is kept in the home folder" with scenarios {
  scenarios.run(program.main, autostart: false, settings: ["HOME=home"], () => {
    write_file("home/.profile", "")
    _ = press(launch(""), ["f", " ", "q"])
    expect read_file("home/.spinosaurus-match") is not none
    expect press(launch(""), ["c"]).contains("39 turns until night")
  })
}

fn saved_match() -> History {
  record.decode(read_file("match") else panic("there's no file")) else panic("the file is torn")
}

test "when two copies save at once, one wins, whole, and the other then asks" with scenarios {
  scenarios.run(program.main, autostart: false, () => {
    one = launch("--seed 3 --save match")
    _ = press(one, ["f"])
    other = launch("--seed 4 --save match")
    _ = press(other, ["c", "a"])
    simulate(only: [], () => {
      one.type_text(" ")
      other.type_text(right)
      wait(2s)
    })

    expect saved_match().latest().contest.game.turns_left == 39
    has_waited = saved_match().positions[1].move == :wait
    (winner, loser) = if has_waited { (one, other) } else { (other, one) }
    expect_saved_unasked(screen(winner))
    expect_to_say(screen(loser), [question, "Not saved"])

    expect_saved_unasked(press(loser, ["y"]))
    expect (saved_match().positions[1].move == :wait) != has_waited
    expect press(winner, [" "]).contains(question) and saved_match().positions.size == 3
  })
}

test "a kill, a power cut or a failing disk loses at most what was being saved" with scenarios {
  scenarios.run(program.main, autostart: false, () => {
    game = launch("--seed 3 --save match")
    _ = press(game, ["f", " "])
    taken_back = read_file("match")?.replace(`"taken_back":0`, `"taken_back":1`)
    _ = press(game, [" "])
    two_turns = read_file("match")

    // A take-back has no reply, so this is exactly one save.
    simulate(() => {
      game.type_text("u")
      wait(1s)
    })

    expect [two_turns, taken_back].has(read_file("match"))
  })
}

// Presses the same keys in each turn, until the game is over.
fn play_out(game: HostProcess, keys: Str) -> Text { press(game, List.filled(40, keys)) }

test "a match that was out of reach at the start is only replaced after y" with scenarios {
  answer = each("n", "y")
  scenarios.run(program.main, autostart: false, () => {
    arguments = "--seed 3 --save usb/match"
    main_host().run_function(() => io.make_folders("usb"))
    _ = press(launch(arguments), ["f", " ", " ", " ", " ", " ", "q"])
    five_turns = read_file("usb/match")

    main_host().run_function(() => io.rename("usb", "away"))
    game = launch(arguments)
    expect press(game, ["s"]).contains("Not saved") and not screen(game).contains(question)
    main_host().run_function(() => io.rename("away", "usb"))
    expect_to_say(press(game, ["tt"]), [question, "usb/match", "Not saved"])
    expect read_file("usb/match") == five_turns

    if answer == "n" {
      expect_to_say(press(game, ["n", "tt"]), ["38 turns", "Not saved"])
      expect not screen(game).contains(question) and read_file("usb/match") == five_turns
      expect press(game, ["q"]).contains("Give up this match?")
      game.type_text("y")
      expect_to_say(screen(launch(arguments)), ["game 1 as the shoal", "35 turns left"])
    } else {
      expect_saved_unasked(press(game, ["y"]))
      _ = press(game, ["tt", "q"])
      expect_to_say(screen(launch(arguments)), ["game 1 as the spinosaurus", "38 turns left"])
    }

    expect game.wait_for_exit(1s) == 0
  })
}

test "a copy that was left open asks before it replaces another copy's match" with scenarios {
  set_time_limit(120s)
  scenarios.run(program.main, autostart: false, () => {
    first = launch("--seed 3 --save match")
    _ = press(first, ["f"])
    _ = play_out(first, " ")
    _ = press(first, ["s"])
    expect play_out(first, "tt").contains("Press n for a new one")

    second = launch("--seed 3 --save match")
    expect_saved_unasked(press(second, ["f", " ", " "]))
    second.type_text("q")
    expect second.wait_for_exit(1s) == 0

    expect press(first, ["u"]).contains(question)
    expect_to_say(press(first, ["\x1b"]), [" 1 turn until night", "Not saved"])
    expect_to_say(screen(launch("--seed 3 --save match")), ["game 1 as the shoal", "38 turns left"])
  })
}

test "each text that's put in the save's place is asked about, and kept" with scenarios {
  scenarios.run(program.main, autostart: false, () => {
    game = launch("--seed 3 --save match")
    _ = press(game, ["f", " "])
    for text in ["hello", "goodbye"] {
      write_file("match", text)
      expect_to_say(press(game, [" "]), [question, warning])
      expect not press(game, ["n"]).contains(question) and read_file("match") == text
    }

    remove_file("match")
    expect_saved_unasked(press(game, [" "]))
    expect screen(launch("--seed 3 --save match")).contains("36 turns left")
  })
}

test "a file that's too large to read is asked about again only once it changes" with scenarios {
  scenarios.run(program.main, autostart: false, () => {
    game = launch("--seed 3 --save match")
    _ = press(game, ["f"])
    for size in [max_bytes + 1, max_bytes + 2] {
      write_file("match", "x".repeat(size))
      expect press(game, [" "]).contains(question)
      expect not press(game, ["n", " "]).contains(question) and read_file("match")?.size == size
    }
  })
}

test "a device is only asked about once" with scenarios {
  scenarios.run(program.main, autostart: false, () => {
    game = launch("--seed 3 --save /dev/null")
    expect press(game, ["f"]).contains(question)
    expect_saved_unasked(press(game, ["y", " ", " "]))
  })
}

test "a save that fails after replacing the file is still this match's own" with scenarios {
  scenarios.run(program.main, autostart: false, () => {
    game = launch("--seed 3 --save match")
    _ = press(game, ["f", " "])

    // The first sync is the new file's, and the second is its folder's.
    set_disk_fault(:error_after(1), checks_next_run: false)
    expect press(game, ["u"]).contains("Not saved") and saved_match().taken_back == 1
    expect not press(game, [" "]).contains(question)
    set_disk_fault(:ok)
    expect_saved_unasked(press(game, [" "]))
  })
}

test "however the disk fails, a match never asks about its own saves" with scenarios {
  scenarios.run(program.main, autostart: false, () => {
    game = launch("--seed 3 --save match")
    _ = press(game, ["f"])
    simulate(() => { _ = press(game, [" "]) })
    expect not game.terminal_output().contains("Replace")
  })
}

// A save syncs twice.
fn slow_saves_to(time: Duration) { set_disk_fault(:slow(time / 2)) }

// Returns within a millisecond of the screen's passing the test.
fn watch(game: HostProcess, is_awaited: fn(Text) -> Bool) {
  var drawn = -1
  for _ in 0..10_000 {
    if replace(edit drawn, game.terminal_output().size) != drawn and is_awaited(screen(game)) {
      return
    }

    wait(1ms)
  }

  panic("it still shows {screen(game)}")
}

test "on a slow disk, an arrow in the computer's turn doesn't swim" with scenarios {
  (save_time, delay) = each((1s, 0ms), (1s, 500ms), (1s, 990ms), (100ms, 0ms), (100ms, 440ms))
  scenarios.run(program.main, autostart: false, () => {
    game = launch("--seed 3 --save match")
    slow_saves_to(save_time)
    _ = press(game, ["f", "ac"])
    game.type_text(right)
    watch(game, text => text.contains(moving))
    wait(delay)
    expect screen(game).contains(moving)
    game.type_text(right)
    wait(5s)
    expect_to_say(screen(game), ["39 turns", "Swimming 12"])

    game.type_text(right)
    watch(game, text => text.contains("The spinosaurus paddles. B is caught!"))
  })
}

test "on a slow disk, the hunter makes no stroke unseen, and q loses nothing" with scenarios {
  scenarios.run(program.main, autostart: false, () => {
    game = launch("--seed 3 --save match")
    slow_saves_to(1s)
    game.type_text("s")
    watch(game, text => text.contains(moving))
    game.type_text("ll")
    wait(5s)
    expect_to_say(screen(game), ["40 turns", "Choose a stroke, to see what it would do."])

    game.type_text("ll")
    watch(game, text => text.contains("\nThe spinosaurus lunges."))
    game.type_text("q")
    expect game.wait_for_exit(5s) == 0
    expect_to_say(press(launch("--save match"), ["c"]), ["39 turns", "The spinosaurus lunges."])
  })
}

type SaveMillis = Int where 0 <= it <= 2000

test "however slow a save is, keys make no move while the words show, and do once they go" (
  save_millis: SaveMillis,
  is_hunter: Bool,
  seed: u64,
) with scenarios {
  set_time_limit(120s)

  // No program can tell a key that's pressed while a frame is on its way from one just after it.
  sim.set_max_delay(0ms)
  (start, move) = if is_hunter { ("s", "tt") } else { ("f", " ") }
  choices = [move, move, "a", "l", "\r", "r", right, down, "\x1b", "vv", "??", "u"]
  var rng = random.new(seed), turns_made = 2
  scenarios.run(program.main, autostart: false, () => {
    game = launch("--seed 3 --save match")
    _ = press(game, ["1", start, move])
    slow_saves_to(1ms * save_millis)
    game.type_text(move)
    watch(game, text => text.contains(moving))
    while screen(game).contains(moving) {
      keys = choices[rng.below(choices.size)]
      game.type_text(keys)
      if keys == "u" { turns_made = max(turns_made - 1, 0) }
      wait(1ms * (1 + rng.below(50 + save_millis / 4)))
    }

    expect_turns_made(game, turns_made)

    // This time, the player is ready to move the moment that the reply shows.
    game.type_text("\x1b{move}")
    watch(game, text => text.contains(moving))
    watch(game, text => not text.contains(moving))
    game.type_text(move)
    expect_turns_made(game, turns_made + 2)
  })
}

fn expect_turns_made(game: HostProcess, turns: Int) {
  wait(10s)
  expect screen(game).contains("{40 - turns} turns until night")
  expect saved_match().latest().contest.game.turns_left == 40 - turns
}

test "a key at the very end of the computer's turn doesn't move" with scenarios {
  sim.set_max_delay(0ms)
  delay = 1ms * each(448..=460)
  scenarios.run(program.main, autostart: false, () => {
    game = launch("--seed 3 --save match")
    _ = press(game, ["f"])
    game.type_text(" ")
    wait(delay)
    expect screen(game).contains(moving)
    game.type_text(" ")
    expect_turns_made(game, 1)
  })
}

test "picks still work while the reply is being saved" with scenarios {
  scenarios.run(program.main, autostart: false, () => {
    game = launch("--seed 3 --save match")
    slow_saves_to(1s)
    _ = press(game, ["f", " ", ""])
    expect screen(game).contains(moving)
    game.type_text("df{right}")
    expect_turns_made(game, 1)
    game.type_text(right)
    watch(game, text => text.contains("The line DEF swims upstream."))
  })
}

test "keys that are pressed before a game's last reply shows don't skip its scores" with scenarios {
  scenarios.run(program.main, autostart: false, () => {
    game = launch("--seed 3 --save match")
    _ = press(game, ["1f"] + List.filled(39, " "[..]))
    slow_saves_to(1s)
    game.type_text(" ")
    watch(game, text => text.contains(moving))
    game.type_text("3s")
    wait(5s)
    expect_to_say(screen(game), ["Press s to swap sides.", "Next game: easy"])
  })
}

test "a key that repeats quickly doesn't hold up the reply" with scenarios {
  sim.set_max_delay(0ms)
  scenarios.run(program.main, autostart: false, () => {
    game = launch("--seed 3 --save match")
    game.type_text("f ")
    for _ in 0..250 {
      game.type_text("a")
      wait(2ms)
    }

    expect screen(game).contains("39 turns")
  })
}

test "the question names the file, and warns if it isn't a match" with scenarios {
  (folders, shown) = each(("", "│ notes.txt "), ("deep/".repeat(40), "│ …"))
  scenarios.run(program.main, autostart: false, () => {
    path = "{folders}notes.txt"
    write_file(path, "hello")
    game = launch("--seed 3 --save {path}")
    expect_to_say(press(game, ["f"]), [question, shown, "notes.txt ", warning])
    expect_to_say(screen(game), ["y replace it", "n keep it"])
    expect not press(game, ["n"]).contains(question) and read_file(path) == "hello"

    _ = press(game, ["f", "y", "q"])
    over_a_match = press(launch("--seed 3 --save {path}"), ["f"])
    expect_to_say(over_a_match, [question, shown, "notes.txt "])
    expect not over_a_match.contains(warning)
  })
}

type PathLength = Int where 0 <= it <= 100

test "wherever it's asked, the question shows as much of any path's end as fits" (
  length: PathLength,
  seed: u64,
  is_mid_match: Bool,
  is_match: Bool,
) with scenarios {
  var rng = random.new(seed), path = "x"
  for _ in 0..length { path.add(["a", "b", "é", "魚", "/c"][rng.below(5)]) }
  scenarios.run(program.main, autostart: false, () => {
    write_file(path, "")
    remove_file(path)
    game = launch("--seed 3 --save {path}")
    if is_mid_match { _ = press(game, ["1f"]) }
    other_match = record.encode(History.new(Setup { side: :hunter, level: :easy, seed }))
    write_file(path, if is_match { other_match } else { "hello" })
    rows = press(game, [if is_mid_match { " " } else { "f" }]).lines()

    top = rows.find_where(row => row.contains(question)) else panic("nothing was asked")
    shown = rows[top + 1].split_text("│").list()[1].trim()
    if tui.display_width(path) <= 76 {
      expect shown == path
    } else {
      expect shown.strip_prefix("…") is some(end) and path.ends_with(end)
      expect tui.display_width(shown) >= 75
    }

    expect screen(game).contains(warning) != is_match
    expect_to_say(screen(game), ["y replace it  n keep it", "╮", "╯"])
  })
}

test "control characters in a path don't push its end out of the question" with scenarios {
  scenarios.run(program.main, autostart: false, () => {
    path = "\x1b[2J\x07".repeat(30) + "notes.txt"
    write_file(path, "hello")
    expect_to_say(press(launch("--save {path}"), ["f"]), ["│ …", "notes.txt │"])
  })
}
