import ./crops { Plan }
import ./strip { forecast }

const standing = forecast(Plan.usual(:wheat))[19]
const stubble = forecast(Plan.usual(:wheat))[24]
const wild = forecast(Plan.usual(:wild))[40]

fn after_weeks(
  pest: Pest,
  on_each_strip: Size,
  strips: [Strip; strip_count],
  week: Week,
  weeks: Size,
) -> Population {
  var population = Population.new(), rng = random.new(1)
  for place in 0..strip_count { population.admit(place, on_each_strip) }
  for _ in 0..weeks { pest.live(edit population, edit rng, strips, week) }
  population
}

test "pests multiply in standing grain, until it's full" {
  pest = each(Pest.all)
  strips = [standing; strip_count]
  room = strip_count * pest.room(standing, 19)
  expect after_weeks(pest, 10, strips, 19, 5).total() > 250
  expect room * 8 / 10 < after_weeks(pest, 10, strips, 19, 40).total() <= room
}

test "they starve in stubble" {
  pest = each(Pest.all)
  population = after_weeks(pest, 300, [stubble; strip_count], 24, 8)
  expect population.total() < strip_count * (pest.room(stubble, 24) + 10)
  expect population.tallies.all(tally => tally.starved > 150)
}

test "they flee from stubble to the strip beside it" {
  var strips = [stubble; strip_count]
  strips[4] = standing
  population = after_weeks(each(Pest.all), 200, strips, 24, 1)
  expect population.tallies[4].came >= 30 and population.tallies[4].went == 0
  expect population.tallies[4].came == population.tallies[3].went + population.tallies[5].went
}

test "none is born in winter, and cover keeps off the cold" {
  pest = each(Pest.all)
  in_open = after_weeks(pest, 8, [stubble; strip_count], 40, 12)
  in_cover = after_weeks(pest, 8, [wild; strip_count], 40, 12)
  expect in_open.total() < in_cover.total() and in_cover.tallies.all(tally => tally.born == 0)
}

test "they drift back to a farm that has none" {
  expect after_weeks(each(Pest.all), 0, [standing; strip_count], 19, 2).total() > 0
}
