import ./calendar { weeks_in_year }
import ./games { after_weeks }
import ./patchworks { patchwork, staggered }

test "starting again keeps the seed" (seed: u32) {
  var current = Game.new(seed, staggered)
  for _ in 0..5 { current.run_week() }
  current.restart()
  for _ in 0..10 { current.run_week() }
  expect current.farm.census == after_weeks(seed, staggered, 10).census
}

test "debt doesn't end the game, and the graphs keep its last ten years" {
  var current = Game.new(1, patchwork("wild ".repeat(10)))
  for _ in 0..12 * weeks_in_year { current.run_week() }
  expect current.farm.finished_years.map(year => year.profit()) == List.filled(12, -3800)
  expect current.history.samples.size == 480
}
