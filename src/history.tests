import ./farm { monoculture }

fn recorded(weeks: Size) -> (History, Farm) {
  var land = Farm.new(1, monoculture)
  var history = History.new(land)
  for _ in 0..weeks {
    before = land.census
    land.run_week()
    history.record(before, land)
  }

  (history, land)
}

test "the weeks' meals add up to the animals that were eaten" {
  (history, land) = recorded(30)
  prey = each(Species.all)
  hunter = each(Species.all)
  meals = history.samples.sum(sample => sample.meals(hunter, prey))
  expect meals == land.census.of(prey).tallies.sum(tally => tally.eaten_by[Int(hunter)])
  expect (meals > 0) == hunter.eats(prey)
  expect history.latest().count(prey) == land.census.of(prey).total()
}

test "a harvest is recorded in its own week" {
  (history, _) = recorded(weeks_in_year + 5)
  expect history.samples[21].strips_cut == 10
  expect history.samples.sum(sample => sample.strips_cut) == 10
}

test "a long game keeps only its latest weeks" {
  (history, land) = recorded(weeks_kept + 7)
  expect history.samples.size == weeks_kept
  expect history.latest().count(:grasshopper) == land.census.of(:grasshopper).total()
}
