import ./crops { Plan }
import ./farm
import ./player { Player, down, left, right, screen_after, shift_tab, up, weeks }
import ./screens { crop_and_date }

test "the keys change the selected strip's plan, and no other" {
  var player = Player.new()
  screen = player.press("{right}1{up}{up}{up}{down}{left}{left}5")
  var expected = farm.monoculture
  expected[1] = Plan { crop: :barley, cut: 16 }
  expected[9] = Plan { crop: :wild, cut: none }
  expect player.game.farm.chosen_plans == expected
  expect crop_and_date(screen, :field, 1) == "Barley Sum 5"
  expect crop_and_date(screen, :field, 9) == "Wild never"
  expect ui.highlighted_text(player.frame()).trim() == "Wild"
}

test "each digit sows the crop that the help gives it" {
  for at, shown in ["Barley Sum 3", "Wheat Sum 9", "Millet Aut 4", "Hay Sum 1", "Wild never"] {
    expect crop_and_date(screen_after("{at + 1}"), :field) == shown
  }
}

test "choosing the same crop again keeps its date" {
  expect crop_and_date(screen_after("{up}2"), :field) == "Wheat Sum 10"
}

test "planning another crop and then going back keeps the standing one's date" {
  var player = Player.new()
  screen = player.press("{up}{up}{up}...{each("5", "1{down}", "34")}2")
  expect crop_and_date(screen, :field) == "Wheat Sum 12"

  _ = player.press(weeks(21))
  expect player.game.farm.strips[0].cut_done == 23
}

table Press | keys: Str {
  barley    | "1"
  wheat     | "2"
  millet    | "3"
  hay       | "4"
  wild      | "5"
  later     | up
  earlier   | down
  month     | weeks(4)
  half_year | weeks(24)
}

type Presses = List<Press> where it.size <= 24

test "whatever keys are pressed, a strip grows what was chosen and is cut when that was chosen" (
  presses: Presses,
) {
  var player = Player.new(), cut_done: Int? = none
  var planned = Plan { crop: :wheat, cut: 20 }, standing = Plan { crop: :wheat, cut: 20 }
  for press in [Press.month] + presses {
    weeks_before = player.game.farm.weeks_run
    _ = player.press(press.keys)
    if Crop.from_name(press.name) is some(crop) and crop != planned.crop {
      planned = if crop == standing.crop { standing } else { Plan.usual(crop) }
    } else if press is :later | :earlier {
      planned = if press is :later { planned.moved(:later) } else { planned.moved(:earlier) }
      if planned.crop == standing.crop { standing = planned }
    }

    for weeks_run in weeks_before..weeks_before + press.keys.count(".") {
      week = weeks_run % 48
      if week == 0 {
        standing = planned
        cut_done = none
      }

      if cut_done is none and standing.cut is some(due) and due <= week < 36 { cut_done = week }
    }

    land = player.game.farm
    expect land.chosen_plans[0] == planned and land.cuts_due[0] == standing.cut
    expect land.strips[0].crop == standing.crop and land.strips[0].cut_done == cut_done
  }
}

test "Space runs the weeks at the chosen speed, and pauses them" {
  var player = Player.new()
  _ = player.press(" ")
  player.wait(900ms)
  expect player.press(" ").contains("Spring week 3  paused")
  player.wait(900ms)
  expect player.game.farm.weeks_run == 3

  _ = player.press("--- ")
  player.wait(900ms)
  expect player.game.farm.weeks_run == 4
}

test "the heading shows the speed, which = raises as + does" {
  var player = Player.new()
  expect player.press("-- ").starts_with("Year 1, before sowing  ▶ ")
  expect player.press("=").starts_with("Year 1, before sowing  ▶▶ ")
  expect player.press("++").starts_with("Year 1, before sowing  ▶▶▶ ")
}

test "running one week pauses a running game" {
  var player = Player.new()
  expect player.press(" .").contains("Spring week 1  paused")
  player.wait(2s)
  expect player.press("").contains("Spring week 1  paused")
}

test "the game pauses at the end of the year" {
  var player = Player.new()
  _ = player.press("++ ")
  player.wait(4s)
  expect player.press("").contains("Year 1, Winter week 12  paused")
}

test "Tab turns the page, and Shift-Tab turns it back" {
  expect screen_after("\t").contains("Feasts") and screen_after("\t\t").contains("max ")
  expect screen_after("\t{shift_tab}") == screen_after("")
}

test "on the plan, Up and Down choose a strip, and Left and Right move its cut" {
  var player = Player.new()
  _ = player.press("\t{down}{down}{up}{right}{right}{right}{left}")
  expect player.game.selected == 1 and player.game.farm.chosen_plans[1].cut == 22
}

test "on the plan, the help doesn't say that Left and Right choose a strip" {
  expect screen_after("\t?").contains("↑ ↓  choose a strip")
}

// The keys for the two arrows that come last before these words.
fn arrows_for(screen: Str, words: Str) -> List<Text> {
  (before, some(_)) = screen.cut_text(words) else panic("there's no {words} in\n{screen}")
  arrows = before.char_list().filter_map(char => "←→↑↓".char_list().find(char))
  arrows.last_items(2).map(at => "{[left, right, up, down][at]}")
}

test "on every page, the arrows do what the help and the line of keys say" {
  var player = Player.new()
  screen = player.press("\t".repeat(each(0..Page.all.size)))
  key_line = screen.lines()[23]
  help = player.press("?")
  _ = player.press("\r")

  [previous, next] = arrows_for(help, "choose a strip") else panic("two arrows choose a strip")
  [later, earlier] = arrows_for(help, "cut it later or earlier") else panic("two arrows move a cut")
  expect arrows_for(key_line, "strip") == [previous, next]
  expect arrows_for(key_line, "cut").sorted() == [later, earlier].sorted()

  _ = player.press("{next}{next}{previous}{later}{later}{earlier}")
  expect player.game.selected == 1 and player.game.farm.chosen_plans[1].cut == 21
}
