// These tests run the real main on a fake terminal. Time is simulated, so waiting takes no time.
import sockets { FakeSignals }
import system { FakeEnv, FakeLog, FakeStdin, FakeStdout }
import unix { FakeTerminal }
import extra/tui

with Env = FakeEnv.new(),
  Log = FakeLog.new(),
  Signals = FakeSignals.new(),
  Stdin = FakeStdin { input: [], stays_open: true },
  Stdout, Console = FakeStdout.new(),
  Terminal = FakeTerminal.new()

test "q quits, and the terminal is put back" {
  // If the q were lost, the program would rightly keep running.
  run_as_written()
  Stdin.after(1s, "\rl")
  Stdin.after(2s, "qy")
  expect main() == 0 and Terminal.mode is :normal
  expect Stdout.out.contains("At the door")
}

// What the terminal showed just before it was put back.
fn last_screen() -> Text {
  var screen = tui.Pane.new(80, 24, 0)
  _ = screen.push(Stdout.out.cut_bytes("\x1b[?1049l").0)
  screen.frame(0).text()
}

test "q asks on a small terminal, and y quits with status 0, whether or not it's enlarged first" {
  run_as_written()
  Stdin.after(1s, "\rl")
  Terminal.after(2s, 70, 20)
  Signals.after(2s, :winch)
  Stdin.after(3s, "q")
  is_enlarged = each(false, true)
  if is_enlarged {
    Terminal.after(4s, 80, 24)
    Signals.after(4s, :winch)
  }

  Stdin.after(5s, "y")
  expect main() == 0 and Terminal.mode is :normal
  expect last_screen().contains("Quit, and give up this morning?")
  expect last_screen().starts_with("5:00:15") == is_enlarged
}

test "q quits with status 0 on a small terminal, before the first move" {
  run_as_written()
  (Terminal.columns, Terminal.rows) = (70, 20)
  Stdin.after(1s, "q")
  expect main() == 0 and last_screen().starts_with("The hotel needs")
}

test "Ctrl-C isn't a success" {
  run_as_written()
  Stdin.after(1s, "\x03")
  expect main() == 130
}

test "the terminal is put back after SIGTERM" {
  run_as_written()  // If the signal were lost, the program would rightly keep running.
  Signals.after(1s, :term)
  _ = main()
  expect Terminal.mode is :normal and Signals.exit_signal == :term
}

test "it says so if there's no terminal" {
  Terminal.attached = false
  expect main() == 1 and Log.lines.any(line => line.contains("can't use the terminal"))
}

test "a seed that's out of range is refused" {
  Env.arguments = ["--seed", each("-1", "4294967296", "boots")]
  expect main() == 2
}

test "--seed chooses the morning" {
  run_as_written()
  Env.arguments = ["--seed", "1234"]
  Stdin.after(1s, "\rgy")
  Stdin.after(2s, "q")
  expect main() == 0 and Stdout.out.contains("morning 1234")
}

test "--shift chooses the shift, with or without a seed, and the default is usual" {
  run_as_written()
  (words, name) = each(
    ("--shift quiet", "quiet morning "),
    ("--shift usual", "usual morning "),
    ("--seed 7 --shift rush", "rush morning 7 "),
    ("--seed 7", "usual morning 7 "),
  )
  Env.arguments = words.words().map(word => "{word}")
  Stdin.after(1s, "q")
  expect main() == 0 and last_screen().contains(name)
}

test "any other shift is refused, with a message that names the three" {
  Env.arguments = ["--shift", each("busy", "", "Rush", "r", "0")]
  expect main() == 2
  expect Log.lines.any(line => ["quiet", "usual", "rush"].all(name => line.contains(name)))
}
