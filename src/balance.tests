// Whole games, which show that the numbers in the other modules add up to the game in SPEC.md.
import ./books { Year, good_years_to_win, year_of_win }
import ./calendar { weeks_in_year }
import ./farm { Farm, Plans, monoculture }
import ./patchworks { after_weeks, patchwork, staggered }
import ./species { Species }

fn years_of(seed: Int, plans: Plans, years: Size) -> List<Year> {
  after_weeks(u32(seed), plans, years * weeks_in_year).finished_years
}

fn wins(plans: Plans, games: Size = 10) -> Size {
  var won = 0
  for seed in 0..games {
    if year_of_win(years_of(seed, plans, good_years_to_win + 2)) is not none { won += 1 }
  }

  won
}

test "a staggered patchwork with wild strips nearly always wins" { expect wins(staggered) >= 9 }

test "the plan that README.md suggests nearly always wins" {
  hint = patchwork("barley wild wheat millet wild barley wheat millet wild wheat")
  expect wins(hint, games: 100) >= 90
}

test "the same wild strips seldom win if all the grain is cut at once" {
  crop = each("barley", "wheat", "millet")
  words = "X wild X X wild X X X wild X".replace("X", crop)
  expect wins(patchwork(words)) <= 2
}

test "staggering doesn't win with no wild strips" {
  expect wins(
    patchwork("barley wheat millet barley:17 wheat:23 millet:30 barley wheat millet wheat")
  ) == 0
}

test "no single crop wins, and nor does leaving it all wild" {
  crop = each("barley", "wheat", "millet", "hay", "wild")
  expect wins(patchwork("{crop} ".repeat(10))) == 0
}

test "a monoculture pays best at first, and then loses its birds and its profit" {
  seed = each(0..5)
  wheat = years_of(seed, monoculture, 5)
  mixed = years_of(seed, staggered, 5)
  expect wheat[0].profit() > mixed[0].profit()
  expect not wheat[4].keeps(:kestrel) and not wheat[4].keeps(:secretary)
  expect wheat[4].lost_to_pests > 2 * mixed[4].lost_to_pests
  expect wheat[4].profit() < mixed[4].profit()
}

// What the kestrels eat in the next four weeks.
fn kestrels_food(edit land: Farm) -> Int {
  before = eaten_by_kestrels(land)
  for _ in 0..4 { land.run_week() }
  eaten_by_kestrels(land) - before
}

fn eaten_by_kestrels(land: Farm) -> Int {
  Species.all.sum(prey => {
    meals = land.census.of(prey).tallies.sum(tally => tally.eaten_by[Int(Species.kestrel)])
    meals * prey.nourishment
  })
}

test "a harvest is a brief feast, and then a famine" {
  var land = after_weeks(u32(each(0..5)), monoculture, 16)
  before = kestrels_food(edit land)
  feast = kestrels_food(edit land)
  for _ in 0..12 { land.run_week() }
  famine = kestrels_food(edit land)
  expect feast > 2 * before and famine < before / 2
}

test "by the next harvest the pests are back, and the birds aren't" {
  seed = u32(each(0..5))
  first = after_weeks(seed, monoculture, 20).census
  second = after_weeks(seed, monoculture, weeks_in_year + 20).census
  for pest in [Species.grasshopper, :mouse] {
    expect second.of(pest).total() > first.of(pest).total() / 2
  }

  for bird in [Species.kestrel, :secretary] {
    expect second.of(bird).total() < first.of(bird).total() / 2
  }
}

test "birds gather on a strip in the week that it's cut" {
  land = after_weeks(u32(each(0..5)), patchwork("wheat wheat wheat wheat barley"), 15)
  expect land.census.of(:kestrel).count(4) > land.census.of(:kestrel).total() / 2
}

test "a ruined farm can be won back" {
  var land = after_weeks(u32(each(0..5)), monoculture, 4 * weeks_in_year)
  for place, plan in staggered { land.set_plan(place, plan) }
  for _ in 0..15 * weeks_in_year { land.run_week() }
  expect year_of_win(land.finished_years) is not none
}
