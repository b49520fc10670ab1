// When a match is saved, and what's asked first. save_file.tests has the tests that need a disk.
import random
import ./history { Start }
import ./play_view { computer_pause }
import ./testing/memory_file { MemoryFile, unwritable }
import ./testing/places { Place, screen_at }
import ./testing/screen { Screen }
import ./testing/wording { question }

// The file of a match at easy after this many moves and swaps, in which the player does nothing.
fn idle_match(seed: u64, length: Int) -> Text {
  var history = History.new(Start { side: :shoal, seed }, :easy)
  for _ in 0..length {
    contest = history.latest().contest
    match contest.to_move() {
      some(:human) =>
        history.play(if contest.human_side is :shoal { :wait } else { :stroke(:thrash) })
      some(:computer) => history.reply()
      none => if contest.can_swap() { history.swap_sides() }
    }
  }

  record.encode(history)
}

const early_match = idle_match(5, 4)
const between_games = idle_match(6, 80)
const finished_match = idle_match(7, 161)

test "the file holds the match after every key and reply, and a look back changes neither" (
  seed: u64,
  choices: List<u8>,
) {
  var seen = Screen.new(seed)
  seen.press(if seed % 2 == 0 { "1s" } else { "1f" }, until: :replied)
  for choice in choices.first_items(60) {
    (was_looking, file) = (seen.app.looking_at is not none, seen.file)
    events = seen.session.active_events().filter(event => event is not :key(:char('q' | 'Q'), _))
    seen.session.send_event(events[choice % events.size])
    seen.wait_until(:handled)
    seen.expect_saved()
    seen.wait_until(:replied)
    seen.expect_saved()
    if was_looking { expect seen.file == file }
  }
}

test "the swap is saved before anyone moves, and so is reopening a game" {
  var seen = screen_at(:first_game_over)
  seen.press(each("s", "u"), until: :handled)
  expect not seen.contest().game.is_over()
  seen.expect_saved()
}

test "a key that leaves the match as it was doesn't write the file" {
  (place, keys) = each((Place.shoal, "au\x1b"), (Place.hunter, "lu"), (Place.first_game_over, "1"))
  var seen = screen_at(place)
  before = seen.file
  seen.press(keys, until: :at_rest)
  expect seen.file == before
}

test "a take-back that arrives just as the computer replies is saved" {
  var seen = screen_at(:computer_moving)
  seen.session.advance(computer_pause)
  seen.press(each("u", "u "), until: :handled)
  seen.expect_saved()
}

test "a failed save shows on every screen" {
  var seen = Screen.after(["1f"], unwritable)
  for keys in ["v", "?", "?v"] {
    seen.press(keys, until: :replied)
    seen.expect_to_say(["Not saved"])
  }

  seen.idle_to_scores()
  seen.expect_to_say(["Press s to swap sides.", "Not saved"])
}

test "a new match asks before it replaces an unfinished one, or a file that can't be read" {
  files = [
    screen_at(:hunter).file,
    screen_at(:first_game_over).file,
    MemoryFile { contents: "hello" },
  ]
  (file, start) = (each(files), each("s", "f"))
  var seen = Screen.after([start], file)
  seen.expect_to_say(["Replace the saved match?"])
  seen.press("csf1\r ", until: :replied)
  seen.press(each("n", "\x1b"), until: :replied)
  seen.expect_same_as(Screen.after([], file))
  expect seen.file == file

  // The question hasn't used up any of the seed.
  seen.press("{start}y", until: :at_rest)
  expect seen.file.contents == Screen.after([start]).file.contents
}

test "a finished match is replaced without asking" {
  var seen = screen_at(:match_over)
  seen.press("nf", until: :replied)
  seen.expect_to_say(["Game 1 of 2"])
  seen.expect_saved()
}

test "a new match asks about one that another copy has saved since the menu opened" {
  var seen = Screen.new()
  seen.file = screen_at(:hunter).file
  seen.press("f", until: :replied)
  seen.expect_to_say(["Replace the saved match?"])
}

test "a new match has no right to what the one before it saved" {
  var seen = Screen.after(["c", "u"], MemoryFile { contents: finished_match })
  seen.file.is_writable = false
  for keys in ["tt", "n", "f"] { seen.press(keys, until: :replied) }
  expect seen.text.contains(question) and seen.app.play is none
}

test "a match never asks about its own saves, or about a finished match" {
  var seen = Screen.after(["f", " "]).reopened()
  for keys in ["c", " ", "u"] + List.filled(39, " "[..]) + ["3", "s", "tt", "finished", "tt"] {
    if keys == "finished" {
      seen.file.contents = finished_match
    } else {
      seen.press(keys, until: :replied)
    }

    expect not seen.text.contains(question) and not seen.text.contains("Not saved")
  }

  seen.reopened().expect_to_say(["Continue game 2", "Level hard, 38 turns left"])
}

test "a save that never reached the file gives no right to the same match from elsewhere" {
  var seen = Screen.after(["f", " "], unwritable)
  seen.file = Screen.after(["f", " "]).file
  seen.press(" ", until: :replied)
  seen.expect_to_say([question])
}

test "the computer replies behind the question, and y saves the match as it then stands" {
  var seen = Screen.after(["f"])
  seen.file.contents = early_match
  seen.press(" ", until: :shown)
  seen.expect_to_say([question, "40 turns"])
  seen.wait_until(:replied)
  seen.expect_to_say([question, "39 turns"])
  seen.press(each("y", "Y"), until: :shown)
  seen.expect_saved()
}

test "the question waits its turn behind the one about giving up" {
  var seen = Screen.after(["f"], unwritable)
  seen.press(" q", until: :shown)
  seen.file = MemoryFile { contents: early_match }
  seen.wait_until(:replied)
  expect seen.text.contains("Give up this match?") and not seen.text.contains(question)
  answer = each("y", "n", "\x1b")
  seen.press(answer, until: :replied)
  expect seen.session.has_quit() == (answer == "y") and seen.file.contents == early_match
  if answer != "y" {
    expect seen.text.contains(question) and not seen.text.contains("Give up")
  }
}

test "y asks again if the match that it asked about has given way to something else" {
  var seen = Screen.after([each("", "f")])
  seen.file.contents = early_match
  seen.press(if seen.app.play is none { "f" } else { " " }, until: :replied)
  seen.file.contents = "hello"
  seen.press("y", until: :replied)
  expect seen.text.contains(question) and seen.file.contents == "hello"
  seen.press("y", until: :replied)
  seen.expect_saved()
}

const other_files: List<Text?> = [
  none,
  early_match,
  between_games,
  finished_match,
  "hello",
  "goodbye",
  "",
]

fn is_finished(contents: Text?) -> Bool {
  contents is some(text)
    and record.decode(text) is some(history)
    and history.latest().contest.outcome() is not none
}

expect other_files.filter(is_finished) == [finished_match]

// A save goes ahead if the file is missing, holds a finished match, is as this match left it, or is
// one that the player agreed to replace. Otherwise the player is asked, once for each file. This
// model of that rule sees only the file and the answers, and is kept apart from Saver on purpose.
type SavingModel {
  contents: Text?,
  own: Text?,

  // The last file that was asked about, and whether the player agreed to replace it.
  asked: Text? = none,
  is_agreed: Bool? = none,
  is_unsaved: Bool = false,
}

fn SavingModel.is_asking(self) -> Bool { @asked is not none and @is_agreed is none }

// An answer is about the file as it is now, unless it has become or stopped being a match.
fn SavingModel.answer(edit self, is_agreed: Bool) {
  @is_agreed = is_agreed
  if @contents is some(now) and @asked is some(then) {
    if (record.decode(now) is none) == (record.decode(then) is none) { @asked = now }
  }
}

fn SavingModel.save(edit self, match_now: Str, is_writable: Bool) {
  if @contents is not none and @contents != @asked { (@asked, @is_agreed) = (none, none) }
  goes_ahead =
    @contents is none or is_finished(@contents) or @contents == @own or @is_agreed == true

  @is_unsaved = not (goes_ahead and is_writable)
  if not goes_ahead { @asked = @contents }
  if not @is_unsaved { self = SavingModel { contents: match_now, own: match_now } }
}

test "whatever happens to the file, a save replaces only what it may, and asks just once" (
  seed: u64,
) {
  set_time_limit(120s)
  var rng = random.new(seed)
  start = other_files[rng.below(4)]
  var seen = Screen.after([if start is none { "1f" } else { "c" }], MemoryFile { contents: start })
  var model = SavingModel { contents: seen.file.contents, own: seen.file.contents }
  var earlier_files = other_files
  for _ in 0..60 {
    before = record.encode(seen.history())
    var is_told_to_save = false
    match rng.below(8) {
      0 => {
        earlier_files.push(model.contents)
        model.contents = earlier_files[rng.below(earlier_files.size)]
        seen.file.contents = model.contents
      }
      1 => seen.file.is_writable = rng.below(3) > 0
      2 | 3 => seen.wait_until(:replied)
      else => {
        choices = if model.is_asking() {
          ["y", "y", "n", "\x1b", " ", "u", "q"]
        } else {
          [" ", " ", "tt", "u", "s", "2", "y"]
        }

        keys = choices[rng.below(choices.size)]
        if model.is_asking() and keys is "y" | "n" | "\x1b" {
          is_told_to_save = keys == "y"
          model.answer(is_told_to_save)
        }

        seen.press(keys, until: :shown)
      }
    }

    if is_told_to_save or record.encode(seen.history()) != before {
      model.save(record.encode(seen.history()), seen.file.is_writable)
    }

    expect seen.file.contents == model.contents
    expect seen.text.contains(question) == model.is_asking()
    expect seen.text.contains("Not saved") == model.is_unsaved
    expect not seen.text.contains("Give up") and not seen.session.has_quit()
  }
}
