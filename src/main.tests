// These tests run the real main on a fake terminal. Time is simulated, so waiting takes no time.
import sockets { FakeSignals }
import system { FakeEnv, FakeLog, FakeStdin, FakeStdout }
import unix { FakeTerminal }
import extra/tui
import ./scenes { calming_town_20 }
import ./screens { keys_of }

with Env = FakeEnv.new(),
  Log = FakeLog.new(),
  Signals = FakeSignals.new(),
  Stdin = FakeStdin { input: [], stays_open: true },
  Stdout, Console = FakeStdout.new(),
  Terminal = FakeTerminal.new()

test "q quits, and the terminal is put back" {
  // If the q were lost, the program would rightly keep running.
  run_as_written()
  Stdin.after(1s, "\r")
  Stdin.after(2s, "\x1b[B")
  Stdin.after(3s, "qy")
  expect main() == 0 and Terminal.mode is :normal
  expect Stdout.out.contains("Monday")
}

test "Ctrl-C isn't a success" {
  run_as_written()
  Stdin.after(1s, "\x03")
  expect main() == 130
}

test "the terminal is put back after SIGTERM" {
  run_as_written()  // If the signal were lost, the program would rightly keep running.
  Signals.after(1s, :term)
  _ = main()
  expect Terminal.mode is :normal and Signals.exit_signal == :term
}

test "it says so if there's no terminal" {
  Terminal.attached = false
  expect main() == 1 and Log.lines.any(line => line.contains("can't use the terminal"))
}

// Only changed cells are sent, so this replays the output up to where it leaves the full screen.
fn last_screen() -> Text {
  (drawn, _) = Stdout.out.cut_bytes("\x1b[?1049l")
  var pane = tui.Pane.new(80, 24, 0)
  _ = pane.push(drawn)
  pane.frame(0).text()
}

test "--town chooses the town, and takes any whole number" {
  run_as_written()
  number = each(9, -1, Int.max_value(), Int.min_value())
  Env.arguments = ["--town={number}"]
  Stdin.after(1s, "\rn")
  Stdin.after(2s, "q")
  expect main() == 0 and last_screen().contains("Notebook for town {number}")
}

test "a town that isn't a number is refused" {
  Env.arguments = ["--town", "Bath"]
  expect main() == 2
}

// What's left on the terminal after the full screen has gone.
fn parting_words() -> Text {
  (_, rest) = Stdout.out.cut_bytes("\x1b[?1049l")
  var pane = tui.Pane.new(80, 24, 0)
  _ = pane.push(rest else panic("it never left the full screen"))
  pane.frame(0).text().trim()
}

// Runs the program, types Enter and these keys, and then the ones that should end it.
fn play(options: Str, keys: Str, last_keys: Str = "q") -> u8 {
  Env.arguments = options.words().map(word => Text(word))
  Stdin.after(1s, "\r" + keys)
  Stdin.after(2s, last_keys)
  main()
}

test "q leaves the options that start the week she's on, or the next if she has won it" {
  run_as_written()
  won = keys_of(calming_town_20) + "z"
  lost = "z".repeat(40) + "\r"
  (options, keys, quit, resumed) = each(
    ("--town 20", won, "q", "--town 20 --week 2 --left 12"),
    ("--town 20", won + "\r", "q", "--town 20 --week 2 --left 12"),
    ("--town 20", won + "\rnnr\x1b", "q", "--town 20 --week 2 --left 12"),
    ("--town 20", won + "\rc", "q", "--town 20 --week 2 --left 12"),
    ("--town 9 --week 4 --left 1", lost, "q", "--town 9 --week 4 --left 1"),
    ("--town 9 --week 4 --left 1", lost + "cr", "q", "--town 9 --week 4 --left 1"),
    ("--town -7 --week 3", "z", "qy", "--town -7 --week 3 --left 8"),
  )

  expect play(options, keys, quit) == 0 and parting_words() == "To carry on: {resumed}"
}

test "there's no such line in week 1, or after Ctrl-C" {
  run_as_written()
  lost = "z".repeat(40) + "\r"
  (options, keys, quit, exit_code) = each(
    ("--town 9", "", "q", 0),
    ("--town 9", lost, "q", 0),
    ("--town 9 --week 2", lost + "ny", "q", 0),
    ("--town 9 --week 2", "", "\x03", 130),
  )

  expect play(options, keys, quit) == exit_code and parting_words() == ""
}

test "--week and --left choose the week and its bags" {
  run_as_written()
  (options, week, sugar) = each(
    ("--town 9 --week 1", 1, "Shelves 76 (12 to spare)   Pantries 0   Used 0"),
    ("--town 20 --week 2 --left 12", 2, "Shelves 80 (16 to spare)   Pantries 0   Used 64"),
    ("--town 9 --week 3", 3, "Shelves 76 (12 to spare)   Pantries 0   Used 136"),
    ("--town 9 --week 3 --left 7", 3, "Shelves 75 (11 to spare)   Pantries 0   Used 137"),
    ("--week 3 --left 16", 3, "Shelves 84 (20 to spare)   Pantries 0   Used 128"),
    ("--week 4 --left 20", 4, "Shelves 88 (24 to spare)   Pantries 0   Used 192"),
  )

  expect play(options, "") == 0
  expect last_screen().contains(sugar) and last_screen().contains("Week {week} of 4")
}

test "a week or a number of bags that can't be is refused, with what's allowed" {
  (options, message) = each(
    ("--week 0", "--week has to be from 1 to 4"),
    ("--week 5", "--week has to be from 1 to 4"),
    ("--left 5", "--left is only for a --week from 2 to 4"),
    ("--week 1 --left 8", "--left is only for a --week from 2 to 4"),
    ("--week 2 --left 0", "--left has to be from 1 to 12 in week 2"),
    ("--week 2 --left 13", "--left has to be from 1 to 12 in week 2"),
    ("--week 3 --left 17", "--left has to be from 1 to 16 in week 3"),
    ("--week 4 --left 21", "--left has to be from 1 to 20 in week 4"),
  )

  expect play(options, "") == 2 and Stdout.out.is_empty()
  expect Log.lines.any(line => line.contains(message))
}
