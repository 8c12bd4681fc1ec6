import ./census { Tally }
import ./farm { Plans }
import ./species { hunters_to_catch_half }
import ./weeks { RunWeek, for_each_week, is_rounded, not_hidden, sight_of }

const summer = 18
const winter = 40

// Runs half as many hunters as there are territories for twenty weeks, on strips that all have
// this cover and are topped up each week to this many grasshoppers.
fn hunters_after_trial(hunter: Hunter, cover: Percent, prey: Size, week: Week) -> Population {
  var census = Census.new(), pack = Pack.new(hunter), rng = random.new(1)
  for nth in 0..hunter.territories / 2 { census.of(hunter.species).admit(nth % strip_count, 1) }

  for _ in 0..20 {
    for place in 0..strip_count {
      census.of(:grasshopper).admit(place, prey - census.of(:grasshopper).count(place))
    }

    pack.live(edit census, edit rng, [cover; strip_count], week)
  }

  census.of(hunter.species)
}

fn total(population: Population, part: fn(Tally) -> Size) -> Size {
  population.tallies.sum(tally => part(tally))
}

test "with food and cover, hunters raise young and none starves or freezes" {
  hunter = each(Hunter.all)
  population = hunters_after_trial(hunter, 60, 5000, summer)
  expect population.total() > hunter.territories / 2 and total(population, it => it.born) > 0
  expect total(population, it => it.starved + it.departed + it.exposed) == 0
}

test "with no prey they starve, and only birds leave" {
  hunter = each(Hunter.all)
  population = hunters_after_trial(hunter, 60, 0, summer)
  expect population.total() < hunter.territories / 4
  expect total(population, it => it.born + it.arrived) == hunter.territories / 2
  expect (total(population, it => it.departed) > 0) == hunter.is_bird()
}

test "with no cover they raise no young, however well they eat" {
  population = hunters_after_trial(each(Hunter.all), 0, 2000, summer)
  expect total(population, it => it.born + it.starved) == 0
  expect total(population, it => it.exposed) > 0
}

test "lizards sleep through a winter with no food" {
  population = hunters_after_trial(:lizard, 60, 0, winter)
  expect total(population, it => it.starved + it.went + it.born) == 0
}

test "a wanderer settles only where there's food and cover" {
  hunter = each(Hunter.all)
  for (cover, prey, settles) in [(60, 2000, true), (0, 2000, false), (60, 0, false)] {
    var census = Census.new(), pack = Pack.new(hunter), rng = random.new(1)
    for place in 0..strip_count { census.of(:grasshopper).admit(place, prey) }
    for _ in 0..500 {
      pack.welcome_wanderer(edit census, edit rng, [cover; strip_count], :spring)
    }

    expect (census.of(hunter.species).total() > 0) == settles
  }
}

test "a bird takes its hunger with it" {
  var census = Census.new(), pack = Pack.new(:kestrel), rng = random.new(1)
  census.of(:kestrel).admit(0, 1)
  census.of(:mouse).admit(2, 50)
  pack.conditions[0] = 300
  pack.roam(edit census, edit rng, [0; strip_count])
  expect census.of(:kestrel).count(2) == 1 and pack.condition(census) == 300
}

test "however well they're fed and hidden, hunters breed only in summer and autumn" {
  week = each(0, 11, 12, 23, 24, 35, 36, 47)
  population = hunters_after_trial(each(Hunter.all), 60, 5000, week)
  expect (total(population, it => it.born) > 0) == (12 <= week < 36)
}

test "a wanderer comes only in winter or spring, and only until its kind is safe" {
  hunter = each(Hunter.all)
  week = each(0, 11, 12, 35, 36, 47)
  for already in [hunter.safe - 1, hunter.safe] {
    var rng = random.new(1), arrivals = 0
    for _ in 0..40 {
      var census = Census.new(), pack = Pack.new(hunter)
      census.of(hunter.species).bear(0, already)
      for place in 0..strip_count { census.of(:grasshopper).admit(place, 5000) }
      pack.live(edit census, edit rng, [60; strip_count], week)
      arrivals += total(census.of(hunter.species), it => it.arrived)
    }

    is_in_season = week < 12 or (week >= 36 and hunter.is_bird())
    expect (arrivals > 0) == (is_in_season and already < hunter.safe)
  }
}

test "half of the birds that hunger takes leave the farm" (seed: u32) {
  var pack = Pack.new(each(Hunter.kestrel, :secretary)), birds = Population.new()
  var rng = random.new(seed)
  birds.admit(0, 1000)
  pack.conditions[0] = 0
  pack.go_hungry(edit birds, edit rng, 0)
  expect birds.tallies[0].starved > 0
    and (birds.tallies[0].starved - birds.tallies[0].departed).abs() <= 1
}

// Cover beyond 50% is no better.
fn tallest_in_sight(week: RunWeek, hunter: Hunter, place: Place) -> Size {
  near = week.after.strips[max(place - sight_of(hunter), 0)..min(place + sight_of(hunter) + 1, 10)]
  min(near.map(ground => ground.cover).max() else panic("it can't see its own strip"), 50)
}

test "on the real farm, each hunter's birth, death or leaving has the cause that's recorded" (
  seed: u32,
  plans: Plans,
) {
  for_each_week(seed, plans, week => {
    for pack in week.after.packs {
      hunter = pack.hunter
      is_asleep = hunter is :lizard and week.season() is :winter
      on_farm = List.filled_by(strip_count, place => week.hunters_on(hunter.species, place)).sum()
      for place, condition in pack.conditions {
        tally = week.tally(hunter.species, place)
        var alive = week.hunters_on(hunter.species, place)
        hunger = if is_asleep { 0 } else { max(starving - condition, 0) }
        lost = tally.starved + tally.departed
        expect is_rounded(lost, alive * starved_per_thousand * hunger, 1000 * starving)
        expect is_rounded(tally.departed, if hunter is :lizard { 0 } else { lost }, 2)

        alive -= lost
        shelter = tallest_in_sight(week, hunter, place)
        expect is_rounded(tally.exposed, alive * exposed_per_thousand * (50 - shelter), 1000 * 50)

        alive -= tally.exposed
        expect is_rounded(tally.aged, alive * hunter.aged, 1000)

        alive -= tally.aged
        plenty = if week.season() is :summer | :autumn { max(condition - well_fed, 0) } else { 0 }
        expect is_rounded(
          tally.born,
          alive * hunter.fertility * plenty * shelter * max(hunter.territories - on_farm, 0),
          1000 * (gorged - well_fed) * 50 * hunter.territories,
        )
        if is_asleep { expect tally.went == 0 and tally.arrived == 0 }
        if week.season() is :summer | :autumn { expect tally.arrived == 0 }
      }
    }
  })
}

test "on the real farm, a hunter's condition follows the meals that were taken from its strip" (
  seed: u32,
  plans: Plans,
) {
  for_each_week(seed, plans, week => {
    for at, pack in week.after.packs {
      kind = pack.hunter.species
      for place, condition in pack.conditions {
        // A newcomer brings its own condition.
        count = week.hunters_on(kind, place)
        tally = week.tally(kind, place)
        if count == 0 or tally.came + tally.arrived > 0 { continue }

        before = week.before.packs[at].conditions[place]
        food =
          Species.all.sum(prey => week.tally(prey, place).eaten_by[Int(kind)] * prey.nourishment)
        if kind is :lizard and week.season() is :winter {
          expect food == 0 and condition == before
        } else {
          fed = 100 * food * well_fed / (count * pack.hunter.need_in(week.season()))
          expect condition == min((2 * before + fed) / 3, gorged)
        }
      }
    }
  })
}

test "every bird chooses a strip each week, a quarter of the lizards do, and none goes twice" (
  seed: u32,
) {
  hunter = each(Hunter.all)
  var census = Census.new(), pack = Pack.new(hunter), rng = random.new(seed)
  census.of(hunter.species).admit(0, 100)
  for place in 1..strip_count { census.of(:grasshopper).admit(place, 1000 * place * place) }

  pack.live(edit census, edit rng, [60; strip_count], summer)
  population = census.of(hunter.species)
  moves = if hunter is :lizard { 25 } else { 100 }
  expect population.tallies[0].went == moves and total(population, it => it.went) == moves
  expect population.tallies[sight_of(hunter) + 1..].all(tally => tally.came == 0)
}

fn seen_by(week: RunWeek, hunter: Species, prey: Species, place: Place) -> Size {
  not_hidden(week.prey_for(hunter, prey, place), week.after.strips[place])
}

// The fewest and the most of a prey that these hunters could take, as chance rounds down or up.
fn catch_range(week: RunWeek, hunter: Hunter, prey: Species, place: Place) -> (Int, Int) {
  kind = hunter.species
  hunters = week.hunters_on(kind, place)
  half = hunters_to_catch_half(kind, prey) else return (0, 0)
  on_offer = Species.all.sum(other => {
    other_half = hunters_to_catch_half(kind, other) else return 0
    100 * other.nourishment * seen_by(week, kind, other, place) / (hunters + other_half)
  })

  if on_offer == 0 or (hunter is :lizard and week.season() is :winter) { return (0, 0) }
  wanted = min(hunter.need_in(week.season()) * feast_percent_of_need / 100, on_offer)
  reach = seen_by(week, kind, prey, place) * hunters
  fewest = reach / (hunters + half) * wanted / on_offer
  (fewest, (reach.ceil_div(hunters + half) * wanted).ceil_div(on_offer))
}

test "on the real farm, hunters take their share of what's in view on their own strip" (
  seed: u32,
  plans: Plans,
) {
  for_each_week(seed, plans, week => {
    for place in 0..strip_count {
      for prey in Species.all {
        eaten_by = week.tally(prey, place).eaten_by
        expect eaten_by[Int(Species.grasshopper)] == 0 and eaten_by[Int(Species.mouse)] == 0
        for hunter in Hunter.all {
          meals = eaten_by[Int(hunter.species)]
          (fewest, most) = catch_range(week, hunter, prey, place)
          expect fewest <= meals <= most
          if meals > 0 {
            expect meals <= seen_by(week, hunter.species, prey, place)
            expect week.hunters_on(hunter.species, place) > 0
          }
        }
      }
    }
  })
}

// NOTES.md allows this, since cover hides a share of the prey and not particular animals.
test "three kinds of hunter can together take more than was in view when the week began" {
  var census = Census.new(), rng = random.new(1)
  census.of(:grasshopper).admit(0, 1000)
  for hunter in Hunter.all {
    census.of(hunter.species).admit(0, 1000)
    left = census.of(:grasshopper).count(0)
    _ = hunt(edit census, edit rng, hunter.species, 0, 80, 100_000)
    expect hidden(left, 80) <= census.of(:grasshopper).count(0) < left
  }

  expect census.of(:grasshopper).count(0) < hidden(1000, 80)
}

test "a wanderer needs cover of 50% within its sight, and food that cover doesn't hide" {
  hunter = each(Hunter.all)
  half = hunters_to_catch_half(hunter.species, :grasshopper) else panic("they all eat grasshoppers")
  just_enough = (hunter.need_in(:spring) * (1 + half)).ceil_div(100)
  for (tall_strip, cover, settles) in [
    (sight_of(hunter), 50, true),
    (sight_of(hunter), 49, false),
    (sight_of(hunter) + 1, 100, false),
    (0, 50, false),
  ] {
    var census = Census.new(), pack = Pack.new(hunter), rng = random.new(1)
    var covers: Covers = [0; strip_count]
    covers[tall_strip] = cover
    census.of(:grasshopper).admit(0, just_enough)
    for _ in 0..1000 {
      pack.welcome_wanderer(edit census, edit rng, covers, :spring)
    }

    expect (census.of(hunter.species).count(0) > 0) == settles
  }
}
