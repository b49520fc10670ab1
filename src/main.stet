// spinosaurus
//
// Plays Spinosaurus and the Shoal on the terminal.
import cli
import io
import screen_io { ScreenIo }
import settings
import terminal
import extra/term_ui as ui
import ./app { App }
import ./save_file { OnDisk, SaveFile }
import ./view

// A spinosaurus hunts twelve sawfish. Play either side against the computer, and then swap.
data Options {
  seed: u64?,       // repeat the same start, and the same replies to the same moves
  save: cli.File?,  // keep the match in this file, and not in ~/.spinosaurus-match
}

Options is cli.Cli

// How long the program has to finish after a signal such as SIGTERM.
const time_to_stop = 5s

// Takes over the terminal, runs the view until it ends, and then puts the terminal back.
fn run_on_screen(edit app: App, path: Path?) -> ui.Ending {
  // The game has no Alt keys, so Esc and a key that arrives with it are two keys.
  options = ui.Options { uses_alt: false }
  (ending, received) = terminal.full_screen(time_to_stop, screen => with ScreenIo = screen.io() {
    ui.run(edit app, options, (edit draft, edit provider) => with ui.View = edit provider {
      with SaveFile = OnDisk { path } { view.show(edit draft) }
    })
  })

  // If a signal stopped the program, it exits by that signal once main has returned.
  if received is some(signal) { Signals.exit_with_signal(signal) }
  ending
}

fn main() -> u8 {
  options = cli.read<Options>("spinosaurus") catch e { return cli.report(e) }
  path = options.save?.path() else settings.path("HOME/.spinosaurus-match")
  seed = options.seed else u64(Random.below(1 << 32))
  var app = with SaveFile = OnDisk { path } { App.new(seed) }
  ending = run_on_screen(edit app, path) catch e {
    return io.report(1, "spinosaurus: can't use the terminal: {e}")
  }

  match ending {
    :quit => 0
    :interrupted => 130  // as a shell reports Ctrl-C
  }
}
