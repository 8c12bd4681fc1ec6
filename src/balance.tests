// Whole games, which show that the numbers in the other modules add up to the game in SPEC.md.
import ./books { Year, good_years_to_win, year_of_win }
import ./calendar { weeks_in_year }
import ./crops { Crop, CutWeek, Plan }
import ./farm { Farm, Plans, monoculture }
import ./games {
  accounts_of, farm_after_weeks, has_won, on_record, profits, rotating_farms, run_year,
}
import ./patchworks { hint, patchwork, staggered }
import ./species { Species }

fn years_of(seed: Int, plans: Plans, years: Size) -> List<Year> {
  accounts_of(farm_after_weeks(u32(seed), plans, years * weeks_in_year))
}

// Whether the farm would have won if money didn't count.
fn has_kept_its_hunters(land: Farm) -> Bool {
  paying = accounts_of(land).map(year => Year { ..year, sales: 1, costs: 0 })
  year_of_win(on_record(paying)) is not none
}

// Of ten games in which the plan is never changed.
fn wins(plans: Plans) -> Size {
  var won = 0
  for seed in 0..10 {
    if has_won(farm_after_weeks(u32(seed), plans, (good_years_to_win + 2) * weeks_in_year)) {
      won += 1
    }
  }

  won
}

// Three grains and two wild strips, with no hay to rest the soil.
const grain_and_wild = patchwork("barley wild wheat millet wild barley wheat millet wild wheat")

test "a staggered patchwork with wild strips never wins if its crops don't rotate" {
  expect wins(each(hint, grain_and_wild, staggered)) == 0
}

test "grain that doesn't rotate pays at first, and loses money from its third year" {
  expect years_of(1, grain_and_wild, 5).map(year => year.profit()) == [721, 54, -1114, -2279, -2171]
}

test "the hint's rotation seldom wins with one harvest date, though its soil is as good" {
  date = Plan.usual(each(:barley, :wheat, :millet)).cut
  farms = rotating_farms(hint, date: date)
  expect farms.count(land => has_won(land)) <= 2
  expect farms[0].strips.map(ground => ground.soil)
    == rotating_farms(hint, games: 1)[0].strips.map(ground => ground.soil)
}

// Seven years of barley and hay by turns, all cut in summer week 3.
fn barley_and_hay(seed: Int) -> Farm {
  turns = [
    patchwork("barley hay:14 barley wild hay:14 barley hay:14 wild barley hay:14"),
    patchwork("hay:14 barley hay:14 wild barley hay:14 barley wild hay:14 barley"),
  ]

  var land = Farm.new(u32(seed), turns[0])
  for year in 0..7 { run_year(edit land, turns[year % 2]) }
  land
}

test "barley and hay by turns seldom win with one harvest date" {
  expect List.filled_by(100, seed => barley_and_hay(seed)).count(land => has_won(land)) <= 10

  land = barley_and_hay(1)
  expect profits(land)[..5] == [-257, 87, -66, 59, -70]
  expect not has_won(land)
}

// Every set of two or more crops, in the order that rotation has them.
fn rotations() -> List<List<Crop>> {
  List
    .filled_by(16, bits => Crop.all[..4].filter(crop => ((bits >> Int(crop)) & 1) == 1))
    .filter(crops => crops.size >= 2)
}

test "whichever crops take turns, one harvest date seldom wins" {
  crops = each(rotations())
  date = Plan.usual(each(crops)).cut
  wild_strips: [Int; 2] = each([3, 7], [2, 7])
  farms = List.filled_by(10, seed => {
    var land = Farm.new(u32(seed), monoculture)
    for year in 0..7 {
      run_year(edit land, by_turns(crops, wild_strips, date, year))
    }

    land
  })

  expect farms.count(land => has_won(land)) <= 2
}

// Each strip that isn't wild is a year further through the crops than the last.
fn by_turns(crops: [Crop], wild_strips: [Int], date: CutWeek?, year: Size) -> Plans {
  var plans = monoculture, turn = year
  for place in 0..plans.size {
    if wild_strips.has(place) {
      plans[place] = Plan.usual(:wild)
      continue
    }

    plans[place] = Plan { crop: crops[turn % crops.size], cut: date }
    turn += 1
  }

  plans
}

// One date in autumn can keep them, and loses by the grain that's shed and eaten while it waits.
test "one harvest date in summer loses a rotating farm its hunters" {
  farms = rotating_farms(hint, date: Plan.usual(each(:barley, :wheat)).cut)
  expect farms.count(land => has_kept_its_hunters(land)) <= 2
}

test "with no wild strips, a rotating farm loses its hunters and doesn't win" {
  farms = rotating_farms(patchwork("barley wheat millet hay barley wheat millet hay barley wheat"))
  expect not farms.any(land => has_won(land) or has_kept_its_hunters(land))
}

test "no single crop wins, and nor does leaving it all wild" {
  crop = each("barley", "wheat", "millet", "hay", "wild")
  expect wins(patchwork("{crop} ".repeat(10))) == 0
}

test "a monoculture pays best at first, and then loses its birds and its profit" {
  seed = each(0..5)
  wheat = years_of(seed, monoculture, 5)
  mixed = years_of(seed, staggered, 5)
  expect wheat[0].profit() > mixed[0].profit()
  expect not wheat[4].keeps(:kestrel) and not wheat[4].keeps(:secretary)
  expect wheat[4].lost_to_pests > 2 * mixed[4].lost_to_pests
  expect wheat[4].profit() < mixed[4].profit()
}

// What the kestrels eat in the next four weeks.
fn kestrels_food(edit land: Farm) -> Int {
  before = eaten_by_kestrels(land)
  for _ in 0..4 { land.run_week() }
  eaten_by_kestrels(land) - before
}

fn eaten_by_kestrels(land: Farm) -> Int {
  Species.all.sum(prey => {
    meals = land.census.of(prey).tallies.sum(tally => tally.eaten_by[Int(Species.kestrel)])
    meals * prey.nourishment
  })
}

test "a harvest is a brief feast, and then a famine" {
  var land = farm_after_weeks(u32(each(0..5)), monoculture, 16)
  before = kestrels_food(edit land)
  feast = kestrels_food(edit land)
  for _ in 0..12 { land.run_week() }
  famine = kestrels_food(edit land)
  expect feast > 2 * before and famine < before / 2
}

test "by the next harvest the pests are back, and the birds aren't" {
  seed = u32(each(0..5))
  first = farm_after_weeks(seed, monoculture, 20).census
  second = farm_after_weeks(seed, monoculture, weeks_in_year + 20).census
  for pest in [Species.grasshopper, :mouse] {
    expect second.of(pest).total() > first.of(pest).total() / 2
  }

  for bird in [Species.kestrel, :secretary] {
    expect second.of(bird).total() < first.of(bird).total() / 2
  }
}

test "birds gather on a strip in the week that it's cut" {
  land = farm_after_weeks(u32(each(0..5)), patchwork("wheat wheat wheat wheat barley"), 15)
  expect land.census.of(:kestrel).count(4) > land.census.of(:kestrel).total() / 2
}
