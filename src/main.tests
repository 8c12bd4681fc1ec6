// These tests run the real main on a fake terminal. Time is simulated, so waiting takes no time.
import sockets { FakeSignals }
import system { FakeEnv, FakeLog, FakeStdin, FakeStdout }
import unix { FakeTerminal }
import extra/tui
import ./player { weeks }
import ./screens { crop_and_date, is_red, row_of }

with Env = FakeEnv.new(),
  Log = FakeLog.new(),
  Signals = FakeSignals.new(),
  Stdin = FakeStdin { input: [], stays_open: true },
  Stdout, Console = FakeStdout.new(),
  Terminal = FakeTerminal.new()

// A real terminal tells the program with a signal, which comes a little after the change.
fn resize_after(time: Duration, columns: Int, rows: Int) {
  Terminal.after(time, columns, rows)
  Signals.after(time + 500ms, :winch)
}

// The screen as it was before the terminal was put back.
fn last_frame() -> tui.Frame {
  var screen = tui.Pane.new(80, 24, 0)
  _ = screen.push(Stdout.out.cut_bytes("\x1b[?1049l").0)
  screen.frame(0)
}

fn last_screen() -> Text { last_frame().text() }

test "q and y quit, and the terminal is put back" {
  // If the q were lost, the program would rightly keep running.
  run_as_written()
  Stdin.after(1s, ".")
  Stdin.after(2s, "q")
  Stdin.after(3s, "y")
  expect main() == 0 and Terminal.mode is :normal
  expect last_screen().contains("Quit the game?")
  expect Stdout.out.contains("Spring")
}

test "--seed gives that seed's farm" {
  run_as_written()
  seed = each(6, 7)
  Env.arguments = ["--seed", "{seed}"]
  Stdin.after(1s, "q")
  expect main() == 0

  counts = Game.new(u32(seed)).farm.census.of(:grasshopper).tallies.map(tally => "{tally.count}")
  expect row_of(last_screen(), "Hoppers")[1..] == counts
}

test "the lowest seed and the highest each give a farm" {
  run_as_written()
  (seed, grasshoppers) = each(("0", "94"), ("4294967295", "104"))
  Env.arguments = ["--seed", seed]
  Stdin.after(1s, "q")
  expect main() == 0 and row_of(last_screen(), "Hoppers")[1] == grasshoppers
}

test "Ctrl-C always quits at once, and isn't a success" {
  run_as_written()
  Stdin.after(1s, "{each("", ".", ".?", ".r", ".q")}\x03")
  expect main() == 130
}

test "q and Ctrl-C quit from a small window, even if it hides a dialog" {
  run_as_written()
  (key, exit_code) = each(("q", 0), ("\x03", 130))
  Stdin.after(1s, each("...", "...r", "...q", "?"))
  resize_after(2s, 60, 20)
  Stdin.after(3s, key)
  expect main() == exit_code and Terminal.mode is :normal
}

test "the game stands still as soon as the window is small, before the signal says so" {
  run_as_written()
  Stdin.after(1s, " ")
  resize_after(2s, 80, 23)
  Stdin.after(2100ms, "5.")
  resize_after(12s, 80, 24)
  Stdin.after(12_600ms, "qy")
  expect main() == 0
  expect last_screen().contains("Spring week 3  ▶▶")
  expect crop_and_date(last_screen(), :field) == "Wheat Sum 9"
}

test "Ctrl-Z leaves the screen, unless the window is too small" {
  run_as_written()
  (columns, rows, times_left) = each((80, 24, 2), (79, 24, 1), (80, 23, 1))
  resize_after(1s, columns, rows)
  Stdin.after(2s, "\x1a")
  Stdin.after(3s, "q")
  expect main() == 0 and Stdout.out.utf8_lossy().count("\x1b[?1049l") == times_left
}

test "the terminal is put back after SIGTERM" {
  run_as_written()  // If the signal were lost, the program would rightly keep running.
  Signals.after(1s, :term)
  _ = main()
  expect Terminal.mode is :normal and Signals.exit_signal == :term
}

test "it says so if there's no terminal" {
  Terminal.attached = false
  expect main() == 1 and Log.lines.any(line => line.contains("can't use the terminal"))
}

test "a seed that's out of range is refused before the screen opens" {
  Env.arguments = ["--seed", each("-1", "4294967296", "wheat")]
  expect main() == 2 and Stdout.out.is_empty()
}

// For each species, whether each column of its graph is red, after these weeks on a terminal with
// 16 colors.
fn red_columns_after(weeks_run: Size) -> List<List<Bool>> {
  run_as_written()
  Env.vars["TERM"] = "xterm"
  Env.arguments = ["--seed", "1"]
  Stdin.after(1s, "{weeks(weeks_run)}\t\t")
  Stdin.after(2s, "\x03")
  expect main() == 130 and not Stdout.out.contains("38;5;")

  // Each graph has three rows, and every column has a mark in the lowest.
  rows = last_frame().runs()
  List.filled_by(5, kind => {
    cells = rows[4 + 3 * kind].flat_map(
      run => run.text.char_list().map(char => (char, is_red(run.style)))
    )
    cells[10..].filter(cell => cell.0 != ' ').map(cell => cell.1)
  })
}

test "in 16 colors, only the lizards' graph has any red after 20 weeks" {
  expect red_columns_after(20).map(columns => columns.has(true))
    == [false, false, true, false, false]
}

test "in 16 colors, the kestrels' graph turns red when they fall short, and the mice's never does" {
  [_, mice, _, kestrels, _] = red_columns_after(96) else panic("there are five graphs")
  expect kestrels.first() == false and kestrels.last() == true
  expect mice.size == kestrels.size and not mice.has(true)
}
