import ./farm { monoculture }
import ./games { farm_after_weeks, on_record }
import ./patchworks { hint, patchwork, staggered }
import ./player { Player, down, keys_to_choose, years }
import ./screens { color_of, crop_and_date, row_of }

const good = Year { sales: 6000, costs: 4500, lost_to_pests: 900, fewest: [50, 9, 5] }
const bad = Year { ..good, sales: 4000, fewest: [50, 2, 5] }

fn drawn(accounts: [Year]) -> Text {
  var frame = Frame.new((80, 21))
  draw(edit frame, on_record(accounts))
  frame.text()
}

test "the goal counts the good years since the last bad one" {
  expect goal(on_record([])) == "Goal ○○○○○"
    and goal(on_record([good, bad, good, good])) == "Goal ●●○○○"
  expect goal(on_record([bad, good, good, good, good, good, bad])) == "★ Won in 6"
}

test "the news says why a year wasn't good, and fits on a line" {
  (ruined, _) = news(farm_after_weeks(1, monoculture, 5 * 48))
  expect ruined.ends_with("Too few lizards, kestrels, secretary birds. Space sows.")
    and ruined.size <= 80
  expect news(farm_after_weeks(1, patchwork("wild ".repeat(10)), 48)).0
    .starts_with("Year 1 lost $3,800.")
  expect news(farm_after_weeks(1, hint, 48)).0.contains("kept its hunters")
  expect news(farm_after_weeks(1, staggered, 2)).0 == "Sales $0, costs $4,500."
}

test "each year has a row, under the total" {
  page = drawn([good, bad])
  expect page.contains("Profit so far: $1,000")
  expect row_of(page, "1 ").join(" ") == "1 $6,000 $4,500 $900 $1,500 50/40 9/8 5/4 good"
  expect row_of(page, "2 ").join(" ") == "2 $4,000 $4,500 $900 -$500 50/40 2/8 5/4"
}

test "a long game shows its latest years" {
  page = drawn(List.filled(100, good))
  expect page.count("good") == 18 and row_of(page, "100 ").size == 9
}

test "what a year achieved is green, and what spoiled it is red" {
  var player = Player.new()
  expect player.press("\t".repeat(4)).contains("No year has ended yet.")
  expect player.press(years(2)).contains("Profit so far: $2,470")

  frame = player.frame()
  expect color_of(frame, "1 ", "$2,803") == "green" and color_of(frame, "2 ", "-$333") == "red"
  for fewest in ["20/40", "1/8", "0/4"] { expect color_of(frame, "1 ", fewest) == "red" }
}

test "a year that only lost money is yellow in the news, and its hunters are green" {
  var player = Player.new()
  screen = player.press(keys_to_choose(hint.map(plan => plan.crop)) + down.repeat(6))
  expect crop_and_date(screen, :field) == "Barley Spr 9"

  outcome = "Year 1 lost $256. Space sows."
  expect player.press(years(1)).lines()[22] == outcome
  expect color_of(player.frame(), outcome, outcome) == "yellow"

  _ = player.press("\t".repeat(4))
  frame = player.frame()
  expect color_of(frame, "1 ", "-$256") == "red"
  for fewest in ["56/40", "11/8", "8/4"] { expect color_of(frame, "1 ", fewest) == "green" }
}
