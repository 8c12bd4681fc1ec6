import ./calendar { weeks_in_year }
import ./games { farm_after_weeks, game_after_weeks, profits }
import ./patchworks { patchwork, staggered }

test "starting again keeps the seed" (seed: u32) {
  var current = game_after_weeks(seed, staggered, 5)
  current.restart()
  for _ in 0..10 { current.run_week() }
  expect current.farm.census == farm_after_weeks(seed, staggered, 10).census
}

test "debt doesn't end the game, and the graphs keep its last ten years" {
  current = game_after_weeks(1, patchwork("wild ".repeat(10)), 12 * weeks_in_year)
  expect profits(current.farm) == List.filled(12, -3800)
  expect current.history.samples.size == 480
}
