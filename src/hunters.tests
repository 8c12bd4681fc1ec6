import ./census { Tally }

const summer = 18
const winter = 40

// Runs half as many hunters as there are territories for twenty weeks, on strips that all have
// this cover and are topped up each week to this many grasshoppers.
fn after_weeks(hunter: Hunter, cover: Percent, prey: Size, week: Week) -> Population {
  var census = Census.new(), pack = Pack.new(hunter), rng = random.new(1)
  for nth in 0..hunter.territories / 2 { census.of(hunter.species).admit(nth % strip_count, 1) }

  for _ in 0..20 {
    for place in 0..strip_count {
      census.of(:grasshopper).admit(place, prey - census.of(:grasshopper).count(place))
    }

    pack.live(edit census, edit rng, [cover; strip_count], week)
  }

  census.of(hunter.species)
}

fn total(population: Population, part: fn(Tally) -> Size) -> Size {
  population.tallies.sum(tally => part(tally))
}

test "with food and cover, hunters raise young and none starves or freezes" {
  hunter = each(Hunter.all)
  population = after_weeks(hunter, 60, 5000, summer)
  expect population.total() > hunter.territories / 2 and total(population, it => it.born) > 0
  expect total(population, it => it.starved + it.departed + it.exposed) == 0
}

test "with no prey they starve, and only birds leave" {
  hunter = each(Hunter.all)
  population = after_weeks(hunter, 60, 0, summer)
  expect population.total() < hunter.territories / 4
  expect total(population, it => it.born + it.arrived) == hunter.territories / 2
  expect (total(population, it => it.departed) > 0) == hunter.is_bird()
}

test "with no cover they raise no young, however well they eat" {
  population = after_weeks(each(Hunter.all), 0, 2000, summer)
  expect total(population, it => it.born + it.starved) == 0
  expect total(population, it => it.exposed) > 0
}

test "lizards sleep through a winter with no food" {
  population = after_weeks(:lizard, 60, 0, winter)
  expect total(population, it => it.starved + it.went + it.born) == 0
}

test "a wanderer settles only where there's food and cover" {
  hunter = each(Hunter.all)
  for (cover, prey, settles) in [(60, 2000, true), (0, 2000, false), (60, 0, false)] {
    var census = Census.new(), pack = Pack.new(hunter), rng = random.new(1)
    for place in 0..strip_count { census.of(:grasshopper).admit(place, prey) }
    for _ in 0..500 {
      pack.welcome_wanderer(edit census, edit rng, [cover; strip_count], :spring)
    }

    expect (census.of(hunter.species).total() > 0) == settles
  }
}

test "a bird takes its hunger with it" {
  var census = Census.new(), pack = Pack.new(:kestrel), rng = random.new(1)
  census.of(:kestrel).admit(0, 1)
  census.of(:mouse).admit(2, 50)
  pack.conditions[0] = 300
  pack.roam(edit census, edit rng, [0; strip_count])
  expect census.of(:kestrel).count(2) == 1 and pack.condition(census) == 300
}
