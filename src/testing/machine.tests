// For tests that run the real main on a simulated machine, with a terminal and a disk of its own.
import extra/tui
import server/scenarios { HostProcess, read_file, start_command, wait }
import ../history { History }
import ../record

pub fn launch(arguments: Str) -> HostProcess {
  game = start_command(arguments, has_terminal: true)
  wait(1s)
  game
}

pub fn text_on(game: HostProcess) -> Text {
  var pane = tui.Pane.new(80, 24, 0)
  _ = pane.push(game.terminal_output().bytes)
  pane.frame(0).text()
}

// Waits a second after each group of keys, which is enough for a reply unless the disk is slow.
// Returns the screen.
pub fn press_each_second(game: HostProcess, groups: [Str]) -> Text {
  for keys in groups {
    game.type_text(keys)
    wait(1s)
  }

  text_on(game)
}

// Presses the same keys in each turn that's left of this game, and returns the scores' screen.
pub fn press_until_scores(game: HostProcess, keys: Str) -> Text {
  for _ in 0..40 {
    text = press_each_second(game, [keys])
    if text.contains("Your shoal:") { return text }
  }

  panic("night should have fallen, but it shows {text_on(game)}")
}

// Returns within a millisecond of the screen's passing the test.
pub fn watch(game: HostProcess, is_awaited: fn(Text) -> Bool) {
  var drawn = -1
  for _ in 0..10_000 {
    if replace(edit drawn, game.terminal_output().size) != drawn and is_awaited(text_on(game)) {
      return
    }

    wait(1ms)
  }

  panic("it still shows {text_on(game)}")
}

pub fn match_on_disk() -> History {
  record.decode(read_file("match") else panic("there's no file")) else panic("the file is torn")
}
