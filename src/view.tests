import ./farm
import ./crops { Plan }
import ./games { farm_after_weeks, replan, run_rotating_by_hand, run_years }
import ./patchworks { hint, patchwork }
import ./screens { crop_and_date, row_of }
import ./species { Species }
import ./player { Player, down, left, right, screen_after, shift_tab, up, weeks }

test "the game opens paused, on ten strips of wheat" {
  screen = screen_after("")
  expect screen.contains("Year 1, before sowing  paused")
  for place in 0..10 { expect crop_and_date(screen, :field, place) == "Wheat Sum 9" }
}

test "the keys change the selected strip's plan, and no other" {
  var player = Player.new()
  screen = player.press("{right}1{up}{up}{up}{down}{left}{left}5")
  var expected = farm.monoculture
  expected[1] = Plan { crop: :barley, cut: 16 }
  expected[9] = Plan { crop: :wild, cut: none }
  expect player.game.farm.plans == expected
  expect crop_and_date(screen, :field, 1) == "Barley Sum 5"
  expect crop_and_date(screen, :field, 9) == "Wild never"
  expect ui.highlighted_text(player.frame()).trim() == "Wild"
}

test "each digit sows the crop that the help gives it" {
  for at, shown in ["Barley Sum 3", "Wheat Sum 9", "Millet Aut 4", "Hay Sum 1", "Wild never"] {
    expect crop_and_date(screen_after("{at + 1}"), :field) == shown
  }
}

test "choosing the same crop again keeps its date" {
  expect crop_and_date(screen_after("{up}2"), :field) == "Wheat Sum 10"
}

test "planning another crop and then going back keeps the standing one's date" {
  var player = Player.new()
  screen = player.press("{up}{up}{up}...{each("5", "1{down}", "34")}2")
  expect crop_and_date(screen, :field) == "Wheat Sum 12"

  _ = player.press(weeks(21))
  expect player.game.farm.strips[0].cut_in == 23
}

table Press | keys: Str {
  barley    | "1"
  wheat     | "2"
  millet    | "3"
  hay       | "4"
  wild      | "5"
  later     | up
  earlier   | down
  month     | weeks(4)
  half_year | weeks(24)
}

type Presses = List<Press> where it.size <= 24

test "whatever keys are pressed, a strip grows what was chosen and is cut when that was chosen" (
  presses: Presses,
) {
  var player = Player.new(), cut_in: Int? = none
  var planned = Plan { crop: :wheat, cut: 20 }, standing = Plan { crop: :wheat, cut: 20 }
  for press in [Press.month] + presses {
    weeks_before = player.game.farm.weeks_run
    _ = player.press(press.keys)
    if Crop.from_name(press.name) is some(crop) and crop != planned.crop {
      planned = if crop == standing.crop { standing } else { Plan.usual(crop) }
    } else if press is :later | :earlier {
      planned = if press is :later { planned.later() } else { planned.earlier() }
      if planned.crop == standing.crop { standing = planned }
    }

    for weeks_run in weeks_before..weeks_before + press.keys.count(".") {
      week = weeks_run % 48
      if week == 0 {
        standing = planned
        cut_in = none
      }

      if cut_in is none and standing.cut is some(due) and due <= week < 36 { cut_in = week }
    }

    land = player.game.farm
    expect land.plans[0] == planned and land.cuts[0] == standing.cut
    expect land.strips[0].crop == standing.crop and land.strips[0].cut_in == cut_in
  }
}

test "the table shows each strip's real counts" {
  var player = Player.new()
  screen = player.press(weeks(15))
  for at, title in ["Hoppers", "Mice", "Lizards", "Kestrels", "Secretary"] {
    counts = player.game.farm.census.of(Species.all[at]).tallies
      .map(tally => if tally.count == 0 { "·" } else { "{tally.count}" })
    expect row_of(screen, title)[1..] == counts
  }
}

test "the selected strip is described, with a crop that's waiting to be sown" {
  expect screen_after(down)
    .contains("Strip 1: cover 0%, pests ate 0%. Its cut is worth up to $800.")
  expect screen_after(down.repeat(4)).contains("Its cut is worth up to $200.")
  expect screen_after(".5")
    .contains("Strip 1: wild from the next sowing. Until then wheat, cut Sum 9.")
  expect screen_after("5").contains("Strip 1: cover 66%. It will earn nothing.")
}

test "Space runs the weeks at the chosen speed, and pauses them" {
  var player = Player.new()
  _ = player.press(" ")
  player.wait(900ms)
  expect player.press(" ").contains("Spring week 3  paused")
  player.wait(900ms)
  expect player.game.farm.weeks_run == 3

  _ = player.press("--- ")
  player.wait(900ms)
  expect player.game.farm.weeks_run == 4
}

test "the game pauses at the end of the year" {
  var player = Player.new()
  _ = player.press("++ ")
  player.wait(4s)
  expect player.press("").contains("Year 1, Winter week 12  paused")
}

test "Tab turns the page, and Shift-Tab turns it back" {
  expect screen_after("\t").contains("Feasts") and screen_after("\t\t").contains("max ")
  expect screen_after("\t{shift_tab}") == screen_after("")
}

test "every row of the ledger adds up, from the counts that were on the farm" {
  weeks_run = each(1, 21, 48, 49, 70)
  var player = Player.new()
  screen = player.press("{right}\t\t\t{weeks(weeks_run)}")
  rows = screen.lines()
    .map(line => line.words().filter_map(word => word.to_int()))
    .filter(row => row.size == 9)
  expect rows.size == 15
  for row in rows {
    expect row[..3].sum() - row[3..8].sum() == row[8] and row.all(amount => amount >= 0)
  }

  week_ago = farm_after_weeks(1, farm.monoculture, weeks_run - 1).census.of(:mouse)
  at_sowing = farm_after_weeks(1, farm.monoculture, (weeks_run - 1) / 48 * 48).census.of(:mouse)
  now = player.game.farm.census.of(:mouse)
  expect [rows[1][0], rows[6][0], rows[11][0]]
    == [week_ago.count(1), at_sowing.count(1), at_sowing.total()]
  expect [rows[1][8], rows[6][8], rows[11][8]] == [now.count(1), now.count(1), now.total()]
}

test "on the plan, Up and Down choose a strip, and Left and Right move its cut" {
  var player = Player.new()
  _ = player.press("\t{down}{down}{up}{right}{right}{right}{left}")
  expect player.game.selected == 1 and player.game.selected_plan().cut == 22
}

test "any keys can be pressed in a window of any size" (choices: List<u8>, columns: u8, rows: u8) {
  var player = Player.new((columns, rows / 4))
  _ = player.frame()
  for choice in choices.first_items(40) {
    events = player.session.active_events()
    player.session.send_event(events[choice % events.size])
    player.session.advance(300ms)
    expect player.frame().rows == rows / 4
  }
}

test "no page is cut short on the smallest screen" {
  screen = screen_after(weeks(each(0, 70, 10 * 48)) + "\t".repeat(each(0..Page.all.size)))
  expect not screen.contains("…") and screen.contains("q quit")
}

test "the heading fits the smallest screen after a late win, and after a century" {
  var player = Player.new()
  replan(edit player.game.farm, patchwork("hay wild ".repeat(5)))
  run_years(edit player.game, 10)
  run_rotating_by_hand(edit player.game, hint, 89)

  pages = "Field Plan Graphs Ledger Years Soil"
  expect player.press("\r").lines()[0] == "Year 99, Winter week 12  paused ★ Won in 16  {pages}"

  run_years(edit player.game, 1)
  expect player.press("").lines()[0] == "Year 100, Win 12  paused        ★ Won in 16  {pages}"
  expect player.resize((81, 24)).starts_with("Year 100, Winter week 12  paused ★")
}

test "every page says that rotation is on, and keeps all of its keys on the smallest screen" {
  (space, action) = each(("", "run"), (" ", "pause"))
  var player = Player.new()
  off = player.press(weeks(each(0, 70, 10 * 48)) + "\t".repeat(each(0..Page.all.size)) + space)
  on = player.press("o")
  expect not off.contains("Rotation") and not on.contains("…")
  expect on.lines()[23].ends_with("cut Space {action} +- speed Tab page ? help q quit Rotation on")
  expect player.press("o") == off
}
