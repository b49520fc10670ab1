// These tests run the real main on a simulated machine, with a disk of its own.
import random
import extra/tui
import server/scenarios { main_host, read_file, remove_file, set_disk_fault, wait, write_file }
import ./history { Start }
import ./main as program
import ./testing/keystrokes { left, right }
import ./testing/machine { launch, match_on_disk, press_each_second, press_until_scores, text_on }
import ./testing/wording { expect_saved_unasked, expect_to_say, question, warning }

test "a match continues after q or a kill" with scenarios {
  is_killed = each(false, true)
  scenarios.run(program.main, autostart: false, () => {
    first = launch("--seed 3 --save match")
    _ = press_each_second(first, ["s", "ll", "ll"])
    if is_killed { first.signal(:kill) } else { first.type_text("q") }
    expect first.wait_for_exit(1s) == if is_killed { 137 } else { 0 }

    second = launch("--seed 4 --save match")
    expect text_on(second).contains("game 1 as the spinosaurus")
    expect text_on(second).contains("normal, 38 turns")
    expect press_each_second(second, ["f"]).contains("Replace the saved match?")
    expect press_each_second(second, ["n", "3", "c", left, left])
      .contains("The spinosaurus paddles. B is caught!\nThe line DEF swims upstream.")
  })
}

test "a file that can't be read stays until y, and then the next run can continue" with scenarios {
  contents: Text = each("hello", "x".repeat(max_bytes + 1))
  scenarios.run(program.main, autostart: false, () => {
    write_file("match", contents)
    game = launch("--seed 3 --save match")
    expect press_each_second(game, ["c", "f", "n"]).contains("The saved match can't be read.")
    expect read_file("match") == contents
    _ = press_each_second(game, ["f", "y", "q"])
    expect press_each_second(launch("--save match"), ["c"]).contains("40 turns until night")
  })
}

test "play goes on while the folder is missing, and is saved once it's there" with scenarios {
  scenarios.run(program.main, autostart: false, () => {
    game = launch("--seed 3 --save later/match")
    expect not text_on(game).contains("Continue") and not text_on(game).contains("saved")
    expect press_each_second(game, ["f", " "]).contains("Not saved")
      and text_on(game).contains("39 turns")
    expect press_each_second(game, ["q"]).contains("Give up this match?")
    main_host().run_function(() => io.make_folders("later"))
    expect not press_each_second(game, ["n", " "]).contains("Not saved")
    game.type_text("q")
    expect game.wait_for_exit(1s) == 0
    expect press_each_second(launch("--save later/match"), ["c"]).contains("38 turns until night")
  })
}

test "without --save, the match is kept in the home folder" with scenarios {
  scenarios.run(program.main, autostart: false, settings: ["HOME=home"], () => {
    write_file("home/.profile", "")
    _ = press_each_second(launch(""), ["f", " ", "q"])
    expect read_file("home/.spinosaurus-match") is not none
    expect press_each_second(launch(""), ["c"]).contains("39 turns until night")
  })
}

test "when two copies save at once, one wins, whole, and the other then asks" with scenarios {
  scenarios.run(program.main, autostart: false, () => {
    one = launch("--seed 3 --save match")
    _ = press_each_second(one, ["f"])
    other = launch("--seed 4 --save match")
    _ = press_each_second(other, ["c", "a"])
    simulate(only: [], () => {
      one.type_text(" ")
      other.type_text(right)
      wait(2s)
    })

    expect match_on_disk().latest().contest.game.turns_left == 39
    has_waited = match_on_disk().positions[1].move == :wait
    (winner, loser) = if has_waited { (one, other) } else { (other, one) }
    expect_saved_unasked(text_on(winner))
    expect_to_say(text_on(loser), [question, "Not saved"])

    expect_saved_unasked(press_each_second(loser, ["y"]))
    expect (match_on_disk().positions[1].move == :wait) != has_waited
    expect press_each_second(winner, [" "]).contains(question)
      and match_on_disk().positions.size == 3
  })
}

test "a kill, a power cut or a failing disk loses at most what was being saved" with scenarios {
  scenarios.run(program.main, autostart: false, () => {
    game = launch("--seed 3 --save match")
    _ = press_each_second(game, ["f", " "])
    taken_back = read_file("match")?.replace(`"taken_back":0`, `"taken_back":1`)
    _ = press_each_second(game, [" "])
    two_turns = read_file("match")

    // A take-back has no reply, so this is exactly one save.
    simulate(() => {
      game.type_text("u")
      wait(1s)
    })

    expect [two_turns, taken_back].has(read_file("match"))
  })
}

test "a match that was out of reach at the start is only replaced after y" with scenarios {
  answer = each("n", "y")
  scenarios.run(program.main, autostart: false, () => {
    arguments = "--seed 3 --save usb/match"
    main_host().run_function(() => io.make_folders("usb"))
    _ = press_each_second(launch(arguments), ["f", " ", " ", " ", " ", " ", "q"])
    five_turns = read_file("usb/match")

    main_host().run_function(() => io.rename("usb", "away"))
    game = launch(arguments)
    expect press_each_second(game, ["s"]).contains("Not saved")
      and not text_on(game).contains(question)
    main_host().run_function(() => io.rename("away", "usb"))
    expect_to_say(press_each_second(game, ["tt"]), [question, "usb/match", "Not saved"])
    expect read_file("usb/match") == five_turns

    if answer == "n" {
      expect_to_say(press_each_second(game, ["n", "tt"]), ["38 turns", "Not saved"])
      expect not text_on(game).contains(question) and read_file("usb/match") == five_turns
      expect press_each_second(game, ["q"]).contains("Give up this match?")
      game.type_text("y")
      expect_to_say(text_on(launch(arguments)), ["game 1 as the shoal", "35 turns left"])
    } else {
      expect_saved_unasked(press_each_second(game, ["y"]))
      _ = press_each_second(game, ["tt", "q"])
      expect_to_say(text_on(launch(arguments)), ["game 1 as the spinosaurus", "38 turns left"])
    }

    expect game.wait_for_exit(1s) == 0
  })
}

test "after a match ends out of its file's reach, c goes on from the last save" with scenarios {
  set_time_limit(120s)
  scenarios.run(program.main, autostart: false, () => {
    main_host().run_function(() => io.make_folders("usb"))
    game = launch("--seed 3 --save usb/match")
    _ = press_each_second(game, ["f", " "])
    main_host().run_function(() => io.rename("usb", "away"))
    _ = press_until_scores(game, " ")
    _ = press_each_second(game, ["s"])
    _ = press_until_scores(game, "tt")
    main_host().run_function(() => io.rename("away", "usb"))

    menu = press_each_second(game, ["n"])
    expect_to_say(menu, ["Not saved", "Continue game 1 as the shoal", "39 turns left"])
    for keys in ["c", " "] { expect_saved_unasked(press_each_second(game, [keys])) }
    expect text_on(game).contains("38 turns until night")
  })
}

test "a copy that was left open asks before it replaces another copy's match" with scenarios {
  set_time_limit(120s)
  scenarios.run(program.main, autostart: false, () => {
    first = launch("--seed 3 --save match")
    _ = press_each_second(first, ["f"])
    _ = press_until_scores(first, " ")
    _ = press_each_second(first, ["s"])
    expect press_until_scores(first, "tt").contains("Press n for a new one")

    second = launch("--seed 3 --save match")
    expect_saved_unasked(press_each_second(second, ["f", " ", " "]))
    second.type_text("q")
    expect second.wait_for_exit(1s) == 0

    expect press_each_second(first, ["u"]).contains(question)
    expect_to_say(press_each_second(first, ["\x1b"]), [" 1 turn until night", "Not saved"])
    expect_to_say(text_on(launch("--seed 3 --save match")), [
      "game 1 as the shoal",
      "38 turns left",
    ])
  })
}

test "each text that's put in the save's place is asked about, and kept" with scenarios {
  scenarios.run(program.main, autostart: false, () => {
    game = launch("--seed 3 --save match")
    _ = press_each_second(game, ["f", " "])
    for text in ["hello", "goodbye"] {
      write_file("match", text)
      expect_to_say(press_each_second(game, [" "]), [question, warning])
      expect not press_each_second(game, ["n"]).contains(question) and read_file("match") == text
    }

    remove_file("match")
    expect_saved_unasked(press_each_second(game, [" "]))
    expect text_on(launch("--seed 3 --save match")).contains("36 turns left")
  })
}

test "a file that's too large to read is asked about again only once it changes" with scenarios {
  scenarios.run(program.main, autostart: false, () => {
    game = launch("--seed 3 --save match")
    _ = press_each_second(game, ["f"])
    for size in [max_bytes + 1, max_bytes + 2] {
      write_file("match", "x".repeat(size))
      expect press_each_second(game, [" "]).contains(question)
      expect not press_each_second(game, ["n", " "]).contains(question)
        and read_file("match")?.size == size
    }
  })
}

test "a device is only asked about once" with scenarios {
  scenarios.run(program.main, autostart: false, () => {
    game = launch("--seed 3 --save /dev/null")
    expect press_each_second(game, ["f"]).contains(question)
    expect_saved_unasked(press_each_second(game, ["y", " ", " "]))
  })
}

test "a folder is only asked about once, and keeps what's in it" with scenarios {
  scenarios.run(program.main, autostart: false, () => {
    write_file("match/notes", "hello")
    game = launch("--seed 3 --save match")
    expect text_on(game).contains("The saved match can't be read.")
    expect_to_say(press_each_second(game, ["f"]), [question, warning])
    expect_to_say(press_each_second(game, ["y", " "]), ["39 turns", "Not saved"])
    expect not text_on(game).contains(question) and read_file("match/notes") == "hello"
    main_host().run_function(() => { expect io.list_names("match") == ["notes"] })
  })
}

test "Ctrl-C at the question keeps the file" with scenarios {
  scenarios.run(program.main, autostart: false, () => {
    game = launch("--seed 3 --save match")
    _ = press_each_second(game, ["f"])
    write_file("match", "hello")
    expect press_each_second(game, [" "]).contains(question)
    game.type_text("\x03")
    expect game.wait_for_exit(1s) == 130 and read_file("match") == "hello"
  })
}

test "a save that fails after replacing the file is still this match's own" with scenarios {
  scenarios.run(program.main, autostart: false, () => {
    game = launch("--seed 3 --save match")
    _ = press_each_second(game, ["f", " "])

    // The first sync is the new file's, and the second is its folder's.
    set_disk_fault(:error_after(1), checks_next_run: false)
    expect press_each_second(game, ["u"]).contains("Not saved") and match_on_disk().taken_back == 1
    expect not press_each_second(game, [" "]).contains(question)
    set_disk_fault(:ok)
    expect_saved_unasked(press_each_second(game, [" "]))
  })
}

test "however the disk fails, a match never asks about its own saves" with scenarios {
  scenarios.run(program.main, autostart: false, () => {
    game = launch("--seed 3 --save match")
    _ = press_each_second(game, ["f"])
    simulate(() => { _ = press_each_second(game, [" "]) })
    expect not game.terminal_output().contains("Replace")
  })
}

test "the question names the file, and warns if it isn't a match" with scenarios {
  (folders, shown) = each(("", "│ notes.txt "), ("deep/".repeat(40), "│ …"))
  scenarios.run(program.main, autostart: false, () => {
    path = "{folders}notes.txt"
    write_file(path, "hello")
    game = launch("--seed 3 --save {path}")
    expect_to_say(press_each_second(game, ["f"]), [question, shown, "notes.txt ", warning])
    expect_to_say(text_on(game), ["y replace it", "n keep it"])
    expect not press_each_second(game, ["n"]).contains(question) and read_file(path) == "hello"

    _ = press_each_second(game, ["f", "y", "q"])
    over_a_match = press_each_second(launch("--seed 3 --save {path}"), ["f"])
    expect_to_say(over_a_match, [question, shown, "notes.txt "])
    expect not over_a_match.contains(warning)
  })
}

type PathLength = Int where 0 <= it <= 100

test "wherever it's asked, the question shows as much of any path's end as fits" (
  length: PathLength,
  seed: u64,
  is_mid_match: Bool,
  is_match: Bool,
) with scenarios {
  var rng = random.new(seed), path = "x"
  for _ in 0..length { path.add(["a", "b", "é", "魚", "/c"][rng.below(5)]) }
  scenarios.run(program.main, autostart: false, () => {
    write_file(path, "")
    remove_file(path)
    game = launch("--seed 3 --save {path}")
    if is_mid_match { _ = press_each_second(game, ["1f"]) }
    other_match = record.encode(History.new(Start { side: :hunter, seed }, :easy))
    write_file(path, if is_match { other_match } else { "hello" })
    rows = press_each_second(game, [if is_mid_match { " " } else { "f" }]).lines()

    top = rows.find_where(row => row.contains(question)) else panic("nothing was asked")
    shown = rows[top + 1].split_text("│").list()[1].trim()
    if tui.display_width(path) <= 76 {
      expect shown == path
    } else {
      expect shown.strip_prefix("…") is some(end) and path.ends_with(end)
      expect tui.display_width(shown) >= 75
    }

    expect text_on(game).contains(warning) != is_match
    expect_to_say(text_on(game), ["y replace it  n keep it", "╮", "╯"])
  })
}

test "control characters in a path don't push its end out of the question" with scenarios {
  scenarios.run(program.main, autostart: false, () => {
    path = "\x1b[2J\x07".repeat(30) + "notes.txt"
    write_file(path, "hello")
    expect_to_say(press_each_second(launch("--save {path}"), ["f"]), ["│ …", "notes.txt │"])
  })
}
