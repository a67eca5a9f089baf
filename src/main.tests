// These tests run the real main on a fake terminal. Time is simulated, so waiting takes no time.
import sockets { FakeSignals }
import system { FakeEnv, FakeLog, FakeStdin, FakeStdout }
import unix { FakeTerminal }
import extra/tui

with Env = FakeEnv.new(),
  Log = FakeLog.new(),
  Signals = FakeSignals.new(),
  Stdin = FakeStdin { input: [], stays_open: true },
  Stdout, Console = FakeStdout.new(),
  Terminal = FakeTerminal.new()

test "q quits, and the terminal is put back" {
  // If the q were lost, the program would rightly keep running.
  run_as_written()
  Stdin.after(1s, "\r")
  Stdin.after(2s, "\x1b[B")
  Stdin.after(3s, "qy")
  expect main() == 0 and Terminal.mode is :normal
  expect Stdout.out.contains("Monday")
}

test "Ctrl-C isn't a success" {
  run_as_written()
  Stdin.after(1s, "\x03")
  expect main() == 130
}

test "the terminal is put back after SIGTERM" {
  run_as_written()  // If the signal were lost, the program would rightly keep running.
  Signals.after(1s, :term)
  _ = main()
  expect Terminal.mode is :normal and Signals.exit_signal == :term
}

test "it says so if there's no terminal" {
  Terminal.attached = false
  expect main() == 1 and Log.lines.any(line => line.contains("can't use the terminal"))
}

// Only changed cells are sent, so this replays the output up to where it leaves the full screen.
fn last_screen() -> Text {
  (drawn, _) = Stdout.out.cut_bytes("\x1b[?1049l")
  var pane = tui.Pane.new(80, 24, 0)
  _ = pane.push(drawn)
  pane.frame(0).text()
}

test "--town chooses the town, and takes any whole number" {
  run_as_written()
  number = each(9, -1, Int.max_value(), Int.min_value())
  Env.arguments = ["--town={number}"]
  Stdin.after(1s, "\rn")
  Stdin.after(2s, "q")
  expect main() == 0 and last_screen().contains("Notebook for town {number}")
}

test "a town that isn't a number is refused" {
  Env.arguments = ["--town", "Bath"]
  expect main() == 2
}
