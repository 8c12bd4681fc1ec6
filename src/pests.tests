import ./crops { Plan }
import ./farm { Plans }
import ./patchworks { forecast }
import ./weeks { for_each_week, is_rounded }

const standing = forecast(Plan.usual(:wheat))[19]
const stubble = forecast(Plan.usual(:wheat))[24]
const wild = forecast(Plan.usual(:wild))[40]

// Runs one kind of pest alone on these strips, through the same week again and again.
fn pests_after_trial(
  pest: Pest,
  on_each_strip: Size,
  strips: [Strip; strip_count],
  week: Week,
  weeks: Size,
) -> Population {
  var population = Population.new(), rng = random.new(1)
  for place in 0..strip_count { population.admit(place, on_each_strip) }
  for _ in 0..weeks { pest.live(edit population, edit rng, strips, week) }
  population
}

test "pests multiply in standing grain, until it's full" {
  pest = each(Pest.all)
  strips = [standing; strip_count]
  room = strip_count * pest.room(standing, 19)
  expect pests_after_trial(pest, 10, strips, 19, 5).total() > 250
  expect room * 8 / 10 < pests_after_trial(pest, 10, strips, 19, 40).total() <= room
}

test "they starve in stubble" {
  pest = each(Pest.all)
  population = pests_after_trial(pest, 300, [stubble; strip_count], 24, 8)
  expect population.total() < strip_count * (pest.room(stubble, 24) + 10)
  expect population.tallies.all(tally => tally.starved > 150)
}

test "they flee from stubble to the strip beside it" {
  var strips = [stubble; strip_count]
  strips[4] = standing
  population = pests_after_trial(each(Pest.all), 200, strips, 24, 1)
  expect population.tallies[4].came >= 30 and population.tallies[4].went == 0
  expect population.tallies[4].came == population.tallies[3].went + population.tallies[5].went
}

test "none is born in winter, and cover keeps off the cold" {
  pest = each(Pest.all)
  in_open = pests_after_trial(pest, 8, [stubble; strip_count], 40, 12)
  in_cover = pests_after_trial(pest, 8, [wild; strip_count], 40, 12)
  expect in_open.total() < in_cover.total() and in_cover.tallies.all(tally => tally.born == 0)
}

test "they drift back to a farm that has none" {
  expect pests_after_trial(each(Pest.all), 0, [standing; strip_count], 19, 2).total() > 0
}

test "on the real farm, each pest's birth, death or arrival has the cause that's recorded" (
  seed: u32,
  plans: Plans,
) {
  for_each_week(seed, plans, week => {
    is_winter = week.season() is :winter
    for pest in Pest.all {
      for place, ground in week.after.strips {
        tally = week.tally(pest.species, place)
        room = pest.room(ground, week.number())
        var alive = tally.count - tally.eaten_by.sum() + tally.came - tally.went
        expect is_rounded(tally.starved, max(alive - room, 0) * percent_starved_of_surplus, 100)

        alive -= tally.starved
        cold = if is_winter { pest.frailty * (100 - ground.cover) } else { 0 }
        expect is_rounded(tally.exposed, alive * cold, 100_000)

        alive -= tally.exposed
        expect is_rounded(tally.aged, alive * aged_per_thousand, 1000) and tally.departed == 0

        alive -= tally.aged
        if is_winter or alive >= room {
          expect tally.born == 0 and tally.arrived == 0
        } else {
          expect is_rounded(tally.born, alive * pest.fertility * (room - alive), 1000 * room)
          expect is_rounded(tally.arrived, pest.drift * ground.cover, 100)
        }
      }
    }
  })
}
