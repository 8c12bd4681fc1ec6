// The game stands still while its window is under 80 by 24.
import ./calendar { Week }
import ./game { Game, Page }
import ./player { Player, other_keys, right, up, weeks }
import ./screens { crop_and_date }

test "a small window says so, and q still quits" {
  var player = Player.new((79, 24))
  expect player.press("").contains("needs 80 columns and 24 rows")
  _ = player.press("q")
  expect player.session.has_quit()
}

test "keys that are pressed in a small window do nothing" {
  var player = Player.new()
  before = player.press("...")
  _ = player.resize((79, 24))
  _ = player.press("5{right}\t ...")

  screen = player.resize((80, 24))
  expect screen.contains("Spring week 3  paused") and crop_and_date(screen, :field) == "Wheat Sum 9"
  expect screen == before and player.game.page == :field and player.game.selected == 0
}

test "no week runs in a small window, and the lost time isn't made up" {
  var player = Player.new()
  _ = player.press(" ")
  player.wait(1s)
  _ = player.resize((80, 23))
  player.wait(10s)
  expect player.resize((80, 24)).contains("Spring week 3  ▶▶")

  player.wait(280ms)
  expect player.game.farm.weeks_run == 3
  player.wait(620ms)
  expect player.game.farm.weeks_run == 6
}

test "a small window hides a dialog, which can't be answered until it's back" {
  var player = Player.new()
  _ = player.press("...r")
  small = player.resize((60, 20))
  expect small.contains("needs 80 columns and 24 rows") and not small.contains("Start again?")
  _ = player.press("y")

  screen = player.resize((80, 24))
  expect screen.contains("Spring week 3") and screen.contains("Start again?")
  _ = player.resize((60, 20))
  _ = player.press("q")
  expect player.session.has_quit()
}

// All that a key or a week can change. Games can't be compared, because of their random numbers.
fn Game.state(self) -> Text {
  "{(@farm.weeks_run, @farm.chosen_plans, @farm.cuts_due, @farm.is_rotating)} {(@page, @selected, @speed, @is_running)} {@dialog?.name else "no dialog"}"
}

test "whatever was going on, nothing changes in a small window, then or later" (
  weeks_run: Week,
  page: Page,
  is_running: Bool,
  columns: u8,
  rows: u8,
) {
  set_time_limit(120s)
  size: (Int, Int) = each((columns % 80, rows % 40), (columns % 120, rows % 24))
  var player = Player.new()
  _ = player.press("{right}{up}+{weeks(weeks_run)}")
  player.game = Game {
    ..player.game,
    page,
    is_running,
    dialog: each(none, :help, :restart, :won, :quit),
  }

  screen = player.press("")
  before = player.game.state()

  var new_player = Player.new(size)
  message = new_player.press("")

  // The first key and a week's timer arrive with the new size, before that has been drawn.
  player.set_size(size)
  for key in ["."] + other_keys() {
    player.session.advance(100ms)
    expect player.press(key) == message and player.game.state() == before
  }

  player.session.advance(10s)
  expect player.resize((80, 24)) == screen and not player.session.has_quit()
  expect player.game.state() == before
}
