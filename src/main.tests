// These tests run the real main on a fake terminal. Time is simulated, so waiting takes no time.
import sockets { FakeSignals }
import system { FakeEnv, FakeLog, FakeStdin, FakeStdout }
import unix { FakeTerminal }
import extra/tui
import ./player { row_of }

with Env = FakeEnv.new(),
  Log = FakeLog.new(),
  Signals = FakeSignals.new(),
  Stdin = FakeStdin { input: [], stays_open: true },
  Stdout, Console = FakeStdout.new(),
  Terminal = FakeTerminal.new()

test "q quits, and the terminal is put back" {
  // If the q were lost, the program would rightly keep running.
  run_as_written()
  Stdin.after(1s, ".")
  Stdin.after(2s, "q")
  expect main() == 0 and Terminal.mode is :normal
  expect Stdout.out.contains("Spring")
}

test "--seed gives that seed's farm" {
  run_as_written()
  seed = each(6, 7)
  Env.arguments = ["--seed", "{seed}"]
  Stdin.after(1s, "q")
  expect main() == 0

  // Look at the screen as it was before the terminal was put back.
  var screen = tui.Pane.new(80, 24, 0)
  _ = screen.push(Stdout.out.cut_bytes("\x1b[?1049l").0)
  counts = Game.new(u32(seed)).farm.census.of(:grasshopper).tallies.map(tally => "{tally.count}")
  expect row_of(screen.frame(0).text(), "Hoppers")[1..] == counts
}

test "Ctrl-C isn't a success" {
  run_as_written()
  Stdin.after(1s, "\x03")
  expect main() == 130
}

test "q and Ctrl-C quit from a small window, even if it hides a dialog" {
  run_as_written()
  (key, exit_code) = each(("q", 0), ("\x03", 130))
  Stdin.after(1s, each("...", "...r", "?"))
  Terminal.after(2s, 60, 20)
  Stdin.after(3s, key)
  expect main() == exit_code and Terminal.mode is :normal
}

test "the terminal is put back after SIGTERM" {
  run_as_written()  // If the signal were lost, the program would rightly keep running.
  Signals.after(1s, :term)
  _ = main()
  expect Terminal.mode is :normal and Signals.exit_signal == :term
}

test "it says so if there's no terminal" {
  Terminal.attached = false
  expect main() == 1 and Log.lines.any(line => line.contains("can't use the terminal"))
}

test "a seed that's out of range is refused before the screen opens" {
  Env.arguments = ["--seed", each("-1", "4294967296", "wheat")]
  expect main() == 2 and Stdout.out.is_empty()
}
