import ./games { accounts_of, farm_after_weeks, replan }
import ./ledger { Account }
import ./patchworks { forecast, patchwork, staggered }
import ./species { hunters_to_catch_half }
import ./weeks { RunWeek, for_each_week, not_hidden, sight_of }

test "the same seed and plan give the same years, and another seed gives others" {
  expect farm_after_weeks(7, staggered, 60).census == farm_after_weeks(7, staggered, 60).census
  expect farm_after_weeks(7, staggered, 60).census != farm_after_weeks(8, staggered, 60).census
}

test "each strip is cut in its planned week, and the sale comes in then" (seed: u32, plans: Plans) {
  var land = Farm.new(seed, plans)
  for week in 0..weeks_in_year {
    sales_before = land.year.sales
    land.run_week()
    for place, plan in plans {
      expect land.strips[place].crop == plan.crop
      expect land.strips[place].cut_done
        == if plan.cut is some(due) and due <= week { due } else { none }
    }

    if not plans.any(plan => plan.cut == week) { expect land.year.sales == sales_before }
  }
}

test "each cut is paid for once, at its worth less what the pests ate" (seed: u32, plans: Plans) {
  var land = Farm.new(seed, plans)
  for _ in 0..weeks_in_year + 24 {
    land.run_week()
    var sales = 0, worth = 0
    for ground in land.strips {
      week = ground.cut_done else continue
      on_this_soil = ground.crop.worth_in(week) * ground.soil / 100
      worth += on_this_soil
      sales += on_this_soil * ground.uneaten / 10_000
    }

    expect land.year.sales == sales and land.year.lost_to_pests == worth - sales
    grains = plans.count(plan => plan.crop.is_grain())
    expect land.year.costs == 3800 + 100 * grains + 75 * plans.count(plan => plan.crop is :hay)
  }
}

test "pests spoil the strip that they're on, and are blamed for it" {
  pest = each(Pest.all)
  var land = farm_after_weeks(1, patchwork("wheat hay:20 wild barley:8 wheat"), 13)
  land.census = Census.new()
  for place in 0..4 { land.census.of(pest.species).admit(place, 200) }

  // Two hundred grasshoppers eat 0.32% of what's left, and as many mice eat 17.2%.
  before = land.strips.map(ground => ground.uneaten)
  bites = if pest is :mouse { 1720 } else { 32 }
  eaten = before.map(left => left * bites / 10_000)
  land.run_week()
  expect land.strips.map(ground => ground.uneaten)
    == [before[0] - eaten[0], before[1] - eaten[1]] + before[2..]
  expect land.crops_eaten[Int(pest)] == 1000 * eaten[0] / 10_000 + 350 * eaten[1] / 10_000
  expect land.crops_eaten.sum() == land.crops_eaten[Int(pest)]
}

test "a year's books have the rent, the seed and all that the crops were worth" {
  land = farm_after_weeks(1, staggered, weeks_in_year)
  expect accounts_of(land) == [land.year] and land.year.costs == books.rent + 700

  // Three of the cuts are three weeks late, and have shed 6%.
  expect land.year.sales + land.year.lost_to_pests == 925 + 1075 + 1000 + 869 + 1010 + 940 + 1075
  expect land.year.sales > 0 and land.year.lost_to_pests > 0
}

test "a year's fewest hunters are those of its worst week" {
  hunter = each(Hunter.all)
  var land = Farm.new(1, staggered)
  for year in 0..3 {
    var counts: List<Size> = [land.census.of(hunter.species).total()]
    for _ in 0..weeks_in_year {
      land.run_week()
      counts.push(land.census.of(hunter.species).total())
    }

    expect land.finished_years[year].accounts.fewest[Int(hunter)] == counts.min()
  }
}

test "a new crop waits for the next sowing" {
  var land = farm_after_weeks(1, monoculture, 5)
  land.set_plan(3, Plan { crop: :wild, cut: 20 })
  while not land.is_between_years() { land.run_week() }
  expect land.strips[3].crop == :wheat
  land.run_week()
  expect land.strips[3].crop == :wild
}

test "a plan that's made before the first year is the same as one that the farm starts with" {
  var land = Farm.new(1, monoculture)
  replan(edit land, staggered)
  expect land.strips == Farm.new(1, staggered).strips
}

test "grass that's chosen after the first year starts from bare ground" {
  var land = farm_after_weeks(1, monoculture, each(5, weeks_in_year))
  land.set_plan(0, Plan.usual(each(:hay, :wild)))
  while land.weeks_run <= weeks_in_year { land.run_week() }
  expect land.strips[0].crop == land.chosen_plans[0].crop and land.strips[0].cover == 6
}

test "in the first year, each strip has the cover that the calendar forecast" (plans: Plans) {
  forecasts = plans.map(plan => forecast(plan))
  var land = Farm.new(1, plans)
  for week in 0..weeks_in_year {
    land.run_week()
    expect land.strips.map(ground => ground.cover) == forecasts.map(year => year[week].cover)
  }
}

test "a cut that's moved into the past is made next week, and a cut strip isn't cut again" {
  var land = farm_after_weeks(1, monoculture, 18)
  land.set_plan(0, Plan { crop: :wheat, cut: 10 })
  land.run_week()
  expect land.strips[0].cut_done == 18

  land.set_plan(0, Plan { crop: :wheat, cut: 19 })
  sales = land.year.sales
  land.run_week()
  expect land.strips[0].cut_done == 18 and land.year.sales == sales
}

test "planning another crop doesn't change when the standing one is cut" {
  var land = farm_after_weeks(1, staggered, 16)
  land.set_plan(3, Plan.usual(each(:barley, :wild)))
  land.set_plan(4, Plan.usual(:barley))
  while not land.is_between_years() { land.run_week() }
  expect land.strips[3].cut_done == 20 and land.strips[4].cut_done is none

  for _ in 0..weeks_in_year { land.run_week() }
  expect land.strips[3].cut_done == land.chosen_plans[3].cut and land.strips[4].cut_done == 14
}

// The claims show that a population's own figures add up. This shows that the farm only ever adds
// to them, and never swaps a population for another.
test "whatever the player does, each week's changes are births, deaths and moves" (
  seed: u32,
  plans: Plans,
  changes: List<(Place, Plan)>,
) {
  var land = Farm.new(seed, plans)
  for week in 0..2 * weeks_in_year {
    if week % 5 == 0 and changes.get(week / 5) is some((place, plan)) { land.set_plan(place, plan) }

    before = land.census
    land.run_week()
    for kind in Species.all {
      for place in 0..strip_count {
        Account { opening, born, moved_in, eaten, starved, exposed, aged, moved_out, closing } =
          ledger.of_strip(before.of(kind), land.census.of(kind), place)
        expect [born, moved_in, eaten, starved, exposed, aged, moved_out].all(amount => amount >= 0)
        expect closing - opening == born + moved_in - eaten - starved - exposed - aged - moved_out
      }
    }
  }
}

// What a strip offered to a hunter that would have it to itself.
fn food_alone(week: RunWeek, hunter: Species, place: Place) -> Int {
  Species.all.sum(prey => {
    half = hunters_to_catch_half(hunter, prey) else return 0
    seen = not_hidden(week.prey_for(hunter, prey, place), week.after.strips[place])
    100 * prey.nourishment * seen / (1 + half)
  })
}

// Each week is run again with only one hunter of a kind, so that its choice can be seen.
test "on the real farm, a hunter goes to the most prey in view within its sight" (
  seed: u32,
  plans: Plans,
) {
  var lizards_moved = 0
  for_each_week(seed, plans, crowded => {
    for hunter in Hunter.all {
      kind = hunter.species
      from = crowded.before.weeks_run * 7 % strip_count
      var land = copy crowded.before
      land.census.of(kind) = Population.new()
      land.census.of(kind).bear(from, 1)
      week = RunWeek.of(land)
      tallies = week.after.census.of(kind).tallies
      if tallies.any(tally => tally.arrived > 0) { continue }

      // Only some lizards look around.
      to = tallies.find_where(tally => tally.came > 0) else from
      if hunter is :lizard and to == from { continue }
      if hunter is :lizard { lizards_moved += 1 }

      expect (to - from).abs() <= sight_of(hunter)
      expect to == from or food_alone(week, kind, to) > food_alone(week, kind, from)
      for other in 0..strip_count {
        if (other - from).abs() <= sight_of(hunter) {
          expect food_alone(week, kind, other) <= food_alone(week, kind, to)
        }
      }
    }
  })

  expect lizards_moved > 0
}

test "populations stay in bounds for a century" {
  var land = Farm.new(1, each(staggered, monoculture, patchwork("wild ".repeat(10))))
  for _ in 0..100 * weeks_in_year {
    land.run_week()
    expect land.census.of(:grasshopper).total() < 30_000 and land.census.of(:mouse).total() < 4000
    expect Hunter.all.all(
      hunter => land.census.of(hunter.species).total() <= hunter.territories + 10
    )
  }
}

test "wheat after wheat wears out the soil, and the sales with it" {
  soils = List.filled_by(5, year => farm_after_weeks(1, monoculture, 48 * year + 1).strips[0].soil)
  expect soils == [100, 80, 60, 40, 40]

  years = accounts_of(farm_after_weeks(1, monoculture, 5 * weeks_in_year))
  expect years.map(year => year.sales) == [7603, 4467, 2392, 1561, 1526]
  expect years.map(year => year.lost_to_pests) == [2397, 3533, 3608, 2439, 2474]
  expect years[1].fewest == [14, 0, 0]
}

test "soil starts at 100%, whatever was chosen before sowing" (first: Plans, plans: Plans) {
  var land = Farm.new(1, first)
  replan(edit land, plans)
  land.run_week()
  expect land.strips.all(ground => ground.soil == 100)
}

test "whatever is planned and when, soil changes only at sowing, by the year just ended" (
  plans: Plans,
  changes: List<(Place, Plan)>,
) {
  var land = Farm.new(1, plans), soils = List.filled(strip_count, 100)
  for week in 0..5 * weeks_in_year {
    if week % 6 == 0 and changes.size > 0 {
      (place, plan) = changes[week / 6 % changes.size]
      land.set_plan(place, plan)
    }

    if week > 0 and week % weeks_in_year == 0 {
      for place, ground in land.strips {
        if ground.crop is :hay | :wild {
          soils[place] += 30
        } else {
          if ground.cut_done is not none { soils[place] -= 10 }
          if land.chosen_plans[place].crop == ground.crop { soils[place] -= 10 }
        }

        soils[place] = soils[place].clamp(40, 100)
      }
    }

    land.run_week()
    for place, ground in land.strips { expect ground.soil == soils[place] }
  }
}

test "each year's strips stay on record as it left them, and add up to its sales" (
  years: [Plans; 3],
) {
  var land = Farm.new(1, years[0]), left = List<[Strip; strip_count]>()
  expect land.years_sown() == 0
  for at, plans in years {
    replan(edit land, plans)
    for _ in 0..weeks_in_year {
      land.run_week()
      expect land.years_sown() == at + 1 and land.strips_in(at) == land.strips
    }

    left.push(land.strips)
  }

  for at, year in accounts_of(land) {
    expect land.strips_in(at) == left[at]
    expect land.strips_in(at).filter_map(ground => ground.sale()).sum() == year.sales
  }
}

test "a farm has the same animals and cover on any soil" (
  seed: u32,
  plans: Plans,
  soils: [Soil; strip_count],
) {
  var fresh = farm_after_weeks(seed, plans, 1)
  var tired = copy fresh
  for place, plan in plans {
    fresh.strips[place].sow(plan.crop, 100)
    tired.strips[place].sow(plan.crop, soils[place])
  }

  for _ in 0..2 * weeks_in_year {
    fresh.run_week()
    tired.run_week()
    expect tired.census == fresh.census and tired.covers() == fresh.covers()
  }
}

// Every strip's animals and cover in every week of four years, folded into one number.
fn fingerprint(seed: u32, words: Str) -> Int {
  var folded = 0
  for_each_week(seed, patchwork(words), week => {
    for place, ground in week.after.strips {
      folded = (folded * 31 + ground.cover) % 1_000_000_007
      for kind in Species.all {
        folded = (folded * 31 + week.after.census.of(kind).count(place)) % 1_000_000_007
      }
    }
  })

  folded
}

// These numbers were taken from a version of the game with no soil, which must change only money.
test fingerprint {
  1, "wheat" => 453599218
  2, "barley wheat wild millet hay barley wheat wild millet hay" => 204075142
  3, "barley:8 hay:35 wild:20 wheat:99 hay:99 millet:35 wild millet" => 746380401
}
