import ./calendar { Week }
import ./farm
import ./crops { Plan }
import ./game { Dialog }
import ./games { farm_after_weeks, replan, run_rotating_by_hand, run_years }
import ./patchworks { hint, patchwork }
import ./screens { crop_and_date, row_of }
import ./species { Species }
import ./player { Player, down, left, right, screen_after, shift_tab, up, weeks }

test "the game opens paused, on ten strips of wheat" {
  screen = screen_after("")
  expect screen.contains("Year 1, before sowing  paused")
  for place in 0..10 { expect crop_and_date(screen, :field, place) == "Wheat Sum 9" }
}

test "the keys change the selected strip's plan, and no other" {
  var player = Player.new()
  screen = player.press("{right}1{up}{up}{up}{down}{left}{left}5")
  var expected = farm.monoculture
  expected[1] = Plan { crop: :barley, cut: 16 }
  expected[9] = Plan { crop: :wild, cut: none }
  expect player.game.farm.plans == expected
  expect crop_and_date(screen, :field, 1) == "Barley Sum 5"
  expect crop_and_date(screen, :field, 9) == "Wild never"
  expect ui.highlighted_text(player.frame()).trim() == "Wild"
}

test "each digit sows the crop that the help gives it" {
  for at, shown in ["Barley Sum 3", "Wheat Sum 9", "Millet Aut 4", "Hay Sum 1", "Wild never"] {
    expect crop_and_date(screen_after("{at + 1}"), :field) == shown
  }
}

test "choosing the same crop again keeps its date" {
  expect crop_and_date(screen_after("{up}2"), :field) == "Wheat Sum 10"
}

test "planning another crop and then going back keeps the standing one's date" {
  var player = Player.new()
  screen = player.press("{up}{up}{up}...{each("5", "1{down}", "34")}2")
  expect crop_and_date(screen, :field) == "Wheat Sum 12"

  _ = player.press(weeks(21))
  expect player.game.farm.strips[0].cut_in == 23
}

table Press | keys: Str {
  barley    | "1"
  wheat     | "2"
  millet    | "3"
  hay       | "4"
  wild      | "5"
  later     | up
  earlier   | down
  month     | weeks(4)
  half_year | weeks(24)
}

type Presses = List<Press> where it.size <= 24

test "whatever keys are pressed, a strip grows what was chosen and is cut when that was chosen" (
  presses: Presses,
) {
  var player = Player.new(), cut_in: Int? = none
  var planned = Plan { crop: :wheat, cut: 20 }, standing = Plan { crop: :wheat, cut: 20 }
  for press in [Press.month] + presses {
    weeks_before = player.game.farm.weeks_run
    _ = player.press(press.keys)
    if Crop.from_name(press.name) is some(crop) and crop != planned.crop {
      planned = if crop == standing.crop { standing } else { Plan.usual(crop) }
    } else if press is :later | :earlier {
      planned = if press is :later { planned.later() } else { planned.earlier() }
      if planned.crop == standing.crop { standing = planned }
    }

    for weeks_run in weeks_before..weeks_before + press.keys.count(".") {
      week = weeks_run % 48
      if week == 0 {
        standing = planned
        cut_in = none
      }

      if cut_in is none and standing.cut is some(due) and due <= week < 36 { cut_in = week }
    }

    land = player.game.farm
    expect land.plans[0] == planned and land.cuts[0] == standing.cut
    expect land.strips[0].crop == standing.crop and land.strips[0].cut_in == cut_in
  }
}

test "a date that's given to a wild strip in winter is next year's" {
  var player = Player.new()
  screen = player.press("5{weeks(38)}{down.repeat(3)}")
  expect crop_and_date(screen, :field) == "Wild Aut 10"
  expect screen.contains("Strip 1: cover 92%. Next year it will earn nothing.")
  expect player.press(".").contains("Strip 1: cover 88%.")

  winter = player.press(weeks(9))
  expect winter.contains("Year 1, Winter week 12") and winter.contains("Strip 1: cover 66%.")
  expect player.game.farm.year.fewest == [39, 7, 2]
  expect farm_after_weeks(1, patchwork("wild"), 48).year.fewest == [39, 7, 2]

  autumn = player.press(weeks(33))
  expect autumn.contains("Year 2, Autumn week 9") and autumn.contains("Strip 1: cover 100%.")
  expect player.press(".").contains("Strip 1: cover 5%.")
}

test "the Plan page knows that a date given in winter leaves the strip standing" {
  var player = Player.new()
  screen = player.press("5{weeks(38)}{down.repeat(3)}\t")
  expect row_of(screen, "Cover")[1].starts_with("■".repeat(12))
  expect player.press("2")
    .contains("Strip 1: wheat from the next sowing. Until then wild, cut never.")

  // Going back to the standing crop brings back the date that it was given.
  _ = player.press("5")
  expect player.game.selected_plan() == Plan { crop: :wild, cut: 33 }
}

test "a forgotten crop can still be cut in the last week of autumn" {
  var player = Player.new()
  screen = player.press("{up.repeat(16)}{weeks(35)}{down}")
  expect screen.contains("Autumn week 11") and screen.contains("Sales $6,836,")
  expect player.press(".").contains("Sales $7,047,") and player.game.farm.strips[0].cut_in == 35
}

test "a crop that's still standing when autumn ends earns nothing that year" {
  var player = Player.new()
  screen = player.press("{up.repeat(16)}{weeks(36)}{down}")
  expect screen.contains("Next year it is worth up to $630.")

  _ = player.press(weeks(12))
  expect player.game.farm.strips[0].cut_in is none and player.game.farm.year.sales == 6836
  _ = player.press(weeks(48))
  expect player.game.farm.strips[0].cut_in == 35 and player.game.farm.year.sales == 5839
}

test "the table shows each strip's real counts" {
  var player = Player.new()
  screen = player.press(weeks(15))
  for at, title in ["Hoppers", "Mice", "Lizards", "Kestrels", "Secretary"] {
    counts = player.game.farm.census.of(Species.all[at]).tallies
      .map(tally => if tally.count == 0 { "·" } else { "{tally.count}" })
    expect row_of(screen, title)[1..] == counts
  }
}

test "the selected strip is described, with a crop that's waiting to be sown" {
  expect screen_after(down)
    .contains("Strip 1: cover 0%, pests ate 0%. Its cut is worth up to $800.")
  expect screen_after(down.repeat(4)).contains("Its cut is worth up to $200.")
  expect screen_after(".5")
    .contains("Strip 1: wild from the next sowing. Until then wheat, cut Sum 9.")
  expect screen_after("5").contains("Strip 1: cover 66%. It will earn nothing.")
}

test "Space runs the weeks at the chosen speed, and pauses them" {
  var player = Player.new()
  _ = player.press(" ")
  player.wait(900ms)
  expect player.press(" ").contains("Spring week 3  paused")
  player.wait(900ms)
  expect player.game.farm.weeks_run == 3

  _ = player.press("--- ")
  player.wait(900ms)
  expect player.game.farm.weeks_run == 4
}

test "the game pauses at the end of the year" {
  var player = Player.new()
  _ = player.press("++ ")
  player.wait(4s)
  expect player.press("").contains("Year 1, Winter week 12  paused")
}

test "a small window says so, and q still quits" {
  var player = Player.new((79, 24))
  expect player.press("").contains("needs 80 columns and 24 rows")
  _ = player.press("q")
  expect player.session.has_quit()
}

test "keys that are pressed in a small window do nothing" {
  var player = Player.new()
  before = player.press("...")
  _ = player.resize((79, 24))
  _ = player.press("5{right}\t ...")

  screen = player.resize((80, 24))
  expect screen.contains("Spring week 3  paused") and crop_and_date(screen, :field) == "Wheat Sum 9"
  expect screen == before and player.game.page == :field and player.game.selected == 0
}

test "no week runs in a small window, and the lost time isn't made up" {
  var player = Player.new()
  _ = player.press(" ")
  player.wait(1s)
  _ = player.resize((80, 23))
  player.wait(10s)
  expect player.resize((80, 24)).contains("Spring week 3  ▶▶")

  player.wait(280ms)
  expect player.game.farm.weeks_run == 3
  player.wait(620ms)
  expect player.game.farm.weeks_run == 6
}

test "a small window hides a dialog, which can't be answered until it's back" {
  var player = Player.new()
  _ = player.press("...r")
  small = player.resize((60, 20))
  expect small.contains("needs 80 columns and 24 rows") and not small.contains("Start again?")
  _ = player.press("y")

  screen = player.resize((80, 24))
  expect screen.contains("Spring week 3") and screen.contains("Start again?")
  _ = player.resize((60, 20))
  _ = player.press("q")
  expect player.session.has_quit()
}

// All that a key or a week can change. Games can't be compared, because of their random numbers.
fn Game.state(self) -> Text {
  "{(@farm.weeks_run, @farm.plans, @farm.cuts, @farm.is_rotating)} {(@page, @selected, @speed, @is_running)} {@dialog?.name else "no dialog"}"
}

// Every key but q and Ctrl-C.
fn other_keys() -> List<Text> {
  typed = List.filled_by(127, code => "{Char(u8(code + 1))}")
  typed.filter(key => key != "q" and key != "\x03") + [up, down, left, right, shift_tab]
}

test "whatever was going on, nothing changes in a small window, then or later" (
  weeks_run: Week,
  page: Page,
  is_running: Bool,
  columns: u8,
  rows: u8,
) {
  set_time_limit(120s)
  size: (Int, Int) = each((columns % 80, rows % 40), (columns % 120, rows % 24))
  var player = Player.new()
  _ = player.press("{right}{up}+{weeks(weeks_run)}")
  player.game = Game {
    ..player.game,
    page,
    is_running,
    dialog: each(none, :help, :restart, :won, :quit),
  }

  screen = player.press("")
  before = player.game.state()

  var new_player = Player.new(size)
  message = new_player.press("")

  // The first key and a week's timer arrive with the new size, before that has been drawn.
  player.set_size(size)
  for key in ["."] + other_keys() {
    player.session.advance(100ms)
    expect player.press(key) == message and player.game.state() == before
  }

  player.session.advance(10s)
  expect player.resize((80, 24)) == screen and not player.session.has_quit()
  expect player.game.state() == before
}

test "once a week has run, no key but Ctrl-C ends the game, unless it's a y to the question" {
  set_time_limit(120s)
  var before = Player.new()
  _ = before.press(".{each("", " ")}{"\t".repeat(each(0..Page.all.size))}")
  before.game.dialog = each([none] + Dialog.all.map(dialog => some(dialog)))
  is_asking = before.press("").contains("Quit the game?")
  for key in ["q"] + other_keys() {
    var player = Player { ..Player.new(), game: before.game }
    _ = player.press(key)
    expect player.session.has_quit() == (is_asking and key == "y")
  }
}

test "Tab turns the page, and Shift-Tab turns it back" {
  expect screen_after("\t").contains("Feasts") and screen_after("\t\t").contains("max ")
  expect screen_after("\t{shift_tab}") == screen_after("")
}

test "every row of the ledger adds up, from the counts that were on the farm" {
  weeks_run = each(1, 21, 48, 49, 70)
  var player = Player.new()
  screen = player.press("{right}\t\t\t{weeks(weeks_run)}")
  rows = screen.lines()
    .map(line => line.words().filter_map(word => word.to_int()))
    .filter(row => row.size == 9)
  expect rows.size == 15
  for row in rows {
    expect row[..3].sum() - row[3..8].sum() == row[8] and row.all(amount => amount >= 0)
  }

  week_ago = farm_after_weeks(1, farm.monoculture, weeks_run - 1).census.of(:mouse)
  at_sowing = farm_after_weeks(1, farm.monoculture, (weeks_run - 1) / 48 * 48).census.of(:mouse)
  now = player.game.farm.census.of(:mouse)
  expect [rows[1][0], rows[6][0], rows[11][0]]
    == [week_ago.count(1), at_sowing.count(1), at_sowing.total()]
  expect [rows[1][8], rows[6][8], rows[11][8]] == [now.count(1), now.count(1), now.total()]
}

test "on the plan, Up and Down choose a strip, and Left and Right move its cut" {
  var player = Player.new()
  _ = player.press("\t{down}{down}{up}{right}{right}{right}{left}")
  expect player.game.selected == 1 and player.game.selected_plan().cut == 22
}

test "any keys can be pressed in a window of any size" (choices: List<u8>, columns: u8, rows: u8) {
  var player = Player.new((columns, rows / 4))
  _ = player.frame()
  for choice in choices.first_items(40) {
    events = player.session.active_events()
    player.session.send_event(events[choice % events.size])
    player.session.advance(300ms)
    expect player.frame().rows == rows / 4
  }
}

test "no page is cut short on the smallest screen" {
  screen = screen_after(weeks(each(0, 70, 10 * 48)) + "\t".repeat(each(0..Page.all.size)))
  expect not screen.contains("…") and screen.contains("q quit")
}

test "the heading fits the smallest screen after a late win, and after a century" {
  var player = Player.new()
  replan(edit player.game.farm, patchwork("hay wild ".repeat(5)))
  run_years(edit player.game, 10)
  run_rotating_by_hand(edit player.game, hint, 89)

  pages = "Field Plan Graphs Ledger Years Soil"
  expect player.press("\r").lines()[0] == "Year 99, Winter week 12  paused ★ Won in 16  {pages}"

  run_years(edit player.game, 1)
  expect player.press("").lines()[0] == "Year 100, Win 12  paused        ★ Won in 16  {pages}"
  expect player.resize((81, 24)).starts_with("Year 100, Winter week 12  paused ★")
}

test "every page says that rotation is on, and keeps all of its keys on the smallest screen" {
  (space, action) = each(("", "run"), (" ", "pause"))
  var player = Player.new()
  off = player.press(weeks(each(0, 70, 10 * 48)) + "\t".repeat(each(0..Page.all.size)) + space)
  on = player.press("o")
  expect not off.contains("Rotation") and not on.contains("…")
  expect on.lines()[23].ends_with("cut Space {action} +- speed Tab page ? help q quit Rotation on")
  expect player.press("o") == off
}
