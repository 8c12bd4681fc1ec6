// A date that's given once autumn is over is next year's.
import ./calendar { weeks_in_year }
import ./crops { Plan }
import ./farm { Plans }
import ./games { farm_after_weeks }
import ./patchworks { patchwork }
import ./player { Player, down, up, weeks }
import ./screens { crop_and_date, row_of }
import ./strip { strip_count }

test "a date that's given to a wild strip in winter is next year's" {
  var player = Player.new()
  screen = player.press("5{weeks(38)}{down.repeat(3)}")
  expect crop_and_date(screen, :field) == "Wild Aut 10"
  expect screen.contains("Strip 1: cover 92%. Next year it will earn nothing.")
  expect player.press(".").contains("Strip 1: cover 88%.")

  winter = player.press(weeks(9))
  expect winter.contains("Year 1, Winter week 12") and winter.contains("Strip 1: cover 66%.")
  expect player.game.farm.year.fewest == [39, 7, 2]
  expect farm_after_weeks(1, patchwork("wild"), 48).year.fewest == [39, 7, 2]

  autumn = player.press(weeks(33))
  expect autumn.contains("Year 2, Autumn week 9") and autumn.contains("Strip 1: cover 100%.")
  expect player.press(".").contains("Strip 1: cover 5%.")
}

test "the Plan page knows that a date given in winter leaves the strip standing" {
  var player = Player.new()
  screen = player.press("5{weeks(38)}{down.repeat(3)}\t")
  expect row_of(screen, "Cover")[1].starts_with("■".repeat(12))
  expect player.press("2")
    .contains("Strip 1: wheat from the next sowing. Until then wild, cut never.")

  // Going back to the standing crop brings back the date that it was given.
  _ = player.press("5")
  expect player.game.farm.chosen_plans[0] == Plan { crop: :wild, cut: 33 }
}

test "a forgotten crop can still be cut in the last week of autumn" {
  var player = Player.new()
  screen = player.press("{up.repeat(16)}{weeks(35)}{down}")
  expect screen.contains("Autumn week 11") and screen.contains("Sales $6,836,")
  expect player.press(".").contains("Sales $7,047,") and player.game.farm.strips[0].cut_done == 35
}

test "a crop that's still standing when autumn ends earns nothing that year" {
  var player = Player.new()
  screen = player.press("{up.repeat(16)}{weeks(36)}{down}")
  expect screen.contains("Next year it is worth up to $630.")

  _ = player.press(weeks(12))
  expect player.game.farm.strips[0].cut_done is none and player.game.farm.year.sales == 6836
  _ = player.press(weeks(48))
  expect player.game.farm.strips[0].cut_done == 35 and player.game.farm.year.sales == 5839
}

test "a strip that's first given a date in winter isn't cut until that date next year" {
  var land = farm_after_weeks(1, patchwork("wild"), 40)
  land.set_plan(0, land.chosen_plans[0].moved(:earlier))
  while not land.is_between_years() { land.run_week() }
  expect land.strips[0].cut_done is none

  for _ in 0..weeks_in_year { land.run_week() }
  expect land.strips[0].cut_done == 35
}

type WinterWeek = Int where 36 <= it < 48

test "nothing that's planned in winter changes that year's animals, cover or money" (
  seed: u32,
  drawn: Plans,
  planned_in: WinterWeek,
  next_year: Plans,
) {
  // Few drawn plans leave a strip standing, so every other one is left here.
  var plans = drawn
  for place in 0..strip_count by 2 { plans[place].cut = none }

  var left_alone = farm_after_weeks(seed, plans, each(0, weeks_in_year) + planned_in)
  var land = copy left_alone
  for place, plan in next_year {
    land.set_plan(place, Plan { ..plans[place], cut: plan.cut })
    if place >= strip_count / 2 { land.set_plan(place, plan) }
  }

  while not land.is_between_years() {
    land.run_week()
    left_alone.run_week()
    expect land.strips == left_alone.strips and land.census == left_alone.census
    expect land.year == left_alone.year and land.crops_eaten == left_alone.crops_eaten
  }
}
