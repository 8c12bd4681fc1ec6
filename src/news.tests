import ./farm { monoculture }
import ./games { farm_after_weeks }
import ./patchworks { hint, patchwork, staggered }
import ./player { Player, down, keys_to_choose, years }
import ./screens { color_of, crop_and_date }

test "the news says why a year wasn't good, and fits on a line" {
  (ruined, _) = latest(farm_after_weeks(1, monoculture, 5 * 48))
  expect ruined.ends_with("Too few lizards, kestrels, secretary birds. Space sows.")
    and ruined.size <= 80
  expect latest(farm_after_weeks(1, patchwork("wild ".repeat(10)), 48)).0
    .starts_with("Year 1 lost $3,800.")
  expect latest(farm_after_weeks(1, hint, 48)).0.contains("kept its hunters")
  expect latest(farm_after_weeks(1, staggered, 2)).0 == "Sales $0, costs $4,500."
}

test "a year that only lost money is yellow in the news, and its hunters are green" {
  var player = Player.new()
  screen = player.press(keys_to_choose(hint.map(plan => plan.crop)) + down.repeat(6))
  expect crop_and_date(screen, :field) == "Barley Spr 9"

  outcome = "Year 1 lost $256. Space sows."
  expect player.press(years(1)).lines()[22] == outcome
  expect color_of(player.frame(), outcome, outcome) == "yellow"

  _ = player.press("\t".repeat(4))
  frame = player.frame()
  expect color_of(frame, "1 ", "-$256") == "red"
  for fewest in ["56/40", "11/8", "8/4"] { expect color_of(frame, "1 ", fewest) == "green" }
}
