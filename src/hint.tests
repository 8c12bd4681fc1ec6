// Games that follow "If you're stuck" in README.md, as it's worded there, and with its crops
// rotated by hand.
import random
import ./books { year_of_win }
import ./crops { Crop, CutWeek, Plan }
import ./farm { Farm, monoculture }
import ./game { Game }
import ./games {
  grown, has_won, next_in_rotation, profits, replan, rotating_farms, run_rotating_by_hand,
  run_years,
}
import ./patchworks { hint, patchwork }
import ./player { Player, keys_to_choose, shift_tab, years }
import ./screens { sowing_of, years_shown }
import ./strip { strip_count }

const readme: Str = embed "../README.md"

test "README.md gives each step that these tests take" {
  (_, some(rest)) = readme.cut_text("If you're stuck") else panic("README.md has no hint")
  advice = rest.cut('\n').0
  crops = hint.map(plan => plan.crop.name)
  expect advice.contains(
    each(
      "for a new game",
      "{crops[..9].join(", ")} and {crops[9]}, from left to right",
      "each crop cut in the week that it's ripe and the wild strips never",
      "turn rotation on, unless it's on already",
      "under way needs two years all wild first",
      "every strip wild, with its cut at \"never\", finish the present year, and run two more",
    )
  )
}

test "with seed 1, the hint wins in year 5" {
  var player = Player.new()
  _ = player.press(keys_to_choose(hint.map(plan => plan.crop)))
  expect player.press("o{years(5)}").contains("You've won!")
  expect player.press("\r").contains("★ Won in 5")

  land = player.game.farm
  expect profits(land) == [531, 705, 487, 479, 496]
  expect grown(land, 2) == "wild wild wild wild wild" and grown(land, 7) == grown(land, 2)
}

test "with seed 1, it wins in year 5 by hand too, and the Soil page has each year" {
  var player = Player.new((80, 50))
  _ = player.press(keys_to_choose(hint.map(plan => plan.crop)))
  _ = player.press(shift_tab + years(1))
  for _ in 0..4 {
    next_crops = player.game.farm.chosen_plans.map(plan => next_in_rotation(plan.crop))
    _ = player.press(keys_to_choose(next_crops) + years(1))
  }

  screen = player.press("\r")
  expect screen.contains("★ Won in 5")
  expect profits(player.game.farm) == [531, 705, 487, 479, 496]
  expect years_shown(screen).map(year => sowing_of(screen, "Year {year}").join(" ")) == [
    "Barley 100% $802",
    "Wheat 90% $749",
    "Millet 80% $658",
    "Hay 70% $237",
    "Barley 100% $884",
  ]
}

test "a player who is stuck after year 1 wins by the hint" {
  var player = Player.new()
  _ = player.press(years(1))
  _ = player.press(keys_to_choose([Crop.wild; strip_count]) + years(2))
  _ = player.press("{keys_to_choose(hint.map(plan => plan.crop))}o{years(6)}")
  expect year_of_win(player.game.farm.finished_years) == 9
}

fn wins_by_the_steps(take current: Game, within_years: Size) -> Bool {
  replan(edit current.farm, hint)
  current.farm.set_rotation(true)
  run_years(edit current, within_years)
  has_won(current.farm)
}

// Up to six years, in which any strip may be given any crop and date, and rotation goes on and off.
fn played_at_random(seed: Int) -> Game {
  var current = Game.new(u32(seed)), rng = random.new(u32(seed))
  for _ in 0..=rng.below(6 * 48) {
    if rng.below(4) == 0 {
      chosen = Plan { crop: Crop.all[rng.below(5)], cut: CutWeek.of(8 + rng.below(32)) }
      current.farm.set_plan(rng.below(strip_count), chosen)
    }

    if rng.below(24) == 0 { current.toggle_rotation() }
    current.run_week()
  }

  current
}

fn wins_in_100(wins: fn(Int) -> Bool) -> Size {
  List.filled_by(100, seed => wins(seed)).count(is_win => is_win)
}

test "the hint wins 90 new games in 100 within seven years" {
  expect wins_in_100(seed => wins_by_the_steps(Game.new(u32(seed)), 7)) >= 90
}

test "it wins as many after starting again, whatever plan that keeps" {
  won = wins_in_100(seed => {
    var current = played_at_random(seed)
    current.restart()
    wins_by_the_steps(current, 7)
  })

  expect won >= 90
}

test "whatever has been played, it wins 90 games in 100 within 13 years of the wild ones" {
  won = wins_in_100(seed => {
    var current = played_at_random(seed)
    for place in 0..strip_count {
      current.farm.set_plan(place, Plan { crop: :wild, cut: none })
    }

    run_years(edit current, 2)
    wins_by_the_steps(current, 13)
  })

  expect won >= 90
}

test "rotated by hand, the hint's crops win 90 games in 100 within seven years" {
  expect rotating_farms(hint, games: 100).count(land => has_won(land)) >= 90
}

test "the hint's crops have the same years with rotation on as when they're rotated by hand" {
  for seed, by_hand in rotating_farms(hint, games: 100) {
    var land = Farm.new(u32(seed), hint)
    land.set_rotation(true)
    for _ in 0..by_hand.weeks_run { land.run_week() }
    expect land.finished_years == by_hand.finished_years
  }
}

test "the hint's crops win back a ruined farm, after two years all wild" {
  var current = Game.new(u32(each(0..5)), monoculture)
  run_years(edit current, 4)
  replan(edit current.farm, patchwork("wild ".repeat(10)))
  run_years(edit current, 2)
  run_rotating_by_hand(edit current, hint, 13)
  expect has_won(current.farm)
}
