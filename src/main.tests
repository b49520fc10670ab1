// These tests run the real main on a fake terminal. Time is simulated, so waiting takes no time.
// There's no home folder, so nothing is saved and q asks first.
import sockets { FakeSignals }
import system { FakeEnv, FakeLog, FakeStdin, FakeStdout }
import unix { FakeTerminal }
import extra/tui
import ./testing/keystrokes { right, up }

with Env = FakeEnv.new(),
  Log = FakeLog.new(),
  Signals = FakeSignals.new(),
  Stdin = FakeStdin { input: [], stays_open: true },
  Stdout, Console = FakeStdout.new(),
  Terminal = FakeTerminal.new()

test "q quits, and the terminal is put back" {
  // If the q were lost, the program would rightly keep running.
  run_as_written()
  Stdin.after(1s, "f")
  Stdin.after(2s, " ")
  Stdin.after(3s, "qy")
  expect main() == 0 and Terminal.mode is :normal

  // Spaces are sent as cursor moves, so only single words can be found in the raw output.
  expect Stdout.out.contains("Swimming") and Stdout.out.contains("waits.")
}

test "Ctrl-C isn't a success" {
  run_as_written()
  Stdin.after(1s, "\x03")
  expect main() == 130
}

test "the terminal is put back after SIGTERM" {
  run_as_written()  // If the signal were lost, the program would rightly keep running.
  Signals.after(1s, :term)
  _ = main()
  expect Terminal.mode is :normal and Signals.exit_signal == :term
}

test "it says so if there's no terminal" {
  Terminal.attached = false
  expect main() == 1 and Log.lines.any(line => line.contains("can't use the terminal"))
}

// All that the program draws while the player waits out three turns as the shoal.
fn drawn_with(arguments: List<Text>) -> List<u8> {
  Env.arguments = arguments
  Stdout.out.clear()
  for at, keys in ["f", " ", " ", " ", "qy"] { Stdin.after(1s * (at + 1), keys) }
  expect main() == 0
  Stdout.out
}

// How many different things it draws in six runs.
fn variety(arguments: fn(Int) -> List<Text>) -> Int {
  var seen = Set<List<u8>>()
  for run in 0..6 { seen.add(drawn_with(arguments(run))) }
  seen.size
}

test "a seed repeats the same start, and the same replies to the same moves" {
  run_as_written()
  seed: Text = each("0", "3", "18446744073709551615")
  expect variety(_ => ["--seed", seed]) == 1
}

test "matches vary with the seed, and without one" {
  run_as_written()
  expect variety(run => ["--seed", "{run}"]) > 1
  expect variety(_ => []) > 1
}

test "a seed that isn't a whole number is refused" {
  Env.arguments = ["--seed", each("x", "-1", "18446744073709551616")]
  expect main() == 2 and Terminal.mode is :normal
}

// What the terminal shows once these bursts of keys have arrived, a tenth of a second apart, and
// everything has come to rest. `start` is the key that starts the match.
fn drawn_after_bursts(start: Str, bursts: [Str]) -> Text {
  Env.arguments = ["--seed", "1"]
  Stdout.out.clear()
  Stdin.after(1s, start)
  for at, keys in bursts { Stdin.after(2s + 100ms * at, keys) }
  Stdin.after(5s, "\x03")
  expect main() == 130

  // The program ends by switching back to the shell's screen.
  (drawn, _) = Stdout.out.cut_bytes("\x1b[?1049l")
  var screen = tui.Pane.new(80, 24, 0)
  _ = screen.push(drawn)
  screen.frame(0).text()
}

test "Esc and a letter that arrive together drop one fish and pick another" {
  run_as_written()
  expect drawn_after_bursts("f", ["a", "\x1bd", right]).contains("Fish D swims upstream.")
}

test "keys do the same whether they arrive together or one at a time" {
  run_as_written()
  (start, keys) =
    each(("f", ["a", "d", right, "\x1b", "?", "q"]), ("s", ["l", "\r", up, "\x1b", "?", "q"]))

  // The first of these keys has picked a fish or previewed a stroke by the time the two arrive.
  (one, other) = (each(keys), each(keys))
  expect drawn_after_bursts(start, [keys[0], "{one}{other}"])
    == drawn_after_bursts(start, [keys[0], one, other])
}

// After Esc, some capitals also begin a terminal's own sequences.
test "a capital that arrives with Esc does what its small letter does" {
  run_as_written()
  letter = "{each("abcdefghijklmnopqrstuvwxyz".char_list())}"
  expect drawn_after_bursts("f", ["a", "\x1b{letter.upper_ascii()}", "c", right])
    == drawn_after_bursts("f", ["a", "\x1b{letter}", "c", right])
}
