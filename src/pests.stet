// The lives of grasshoppers and mice, which breed as fast as their food allows.
import random { Rng }
import ./calendar { Week, season_of }
import ./census { Population }
import ./chance { share }
import ./hunting { best_in_sight }
import ./species { Species }
import ./strip { Place, Strip, strip_count }

// `fertility` is the young for each thousand in a week of plenty, and `frailty` is how many of each
// thousand a winter week kills in the open. `appetite` is the ten-thousandths of a crop that a
// hundred of them eat in a week.
pub table Pest | species: Species | fertility: Size | frailty: Size | appetite: Size | drift: Size {
  grasshopper  | :grasshopper     | 530             | 25            | 16             | 22
  mouse        | :mouse           | 280             | 18            | 860            | 1
}

const aged_per_thousand = 20
const percent_starved_of_surplus = 40
const percent_fleeing_of_surplus = 17
const percent_roaming = 6

// How many of them a strip can feed.
pub fn Pest.room(self, strip: Strip, week: Week) -> Size {
  match self {
    :grasshopper => 26 * strip.leaves()
    :mouse => 4 * strip.seeds(week)
  }
}

// The ten-thousandths of a crop that this many of them eat in a week.
pub fn Pest.bites(self, count: Size) -> Size { count * @appetite / 100 }

// A week of births, deaths and moves across the farm.
pub fn Pest.live(
  self,
  edit population: Population,
  edit rng: Rng,
  strips: [Strip; strip_count],
  week: Week,
) {
  // They're born or drift in only outside winter, and die of cold only in it.
  claim every place in 0..strip_count {
    before = (old population).tallies[place]
    after = population.tallies[place]
    if season_of(week) is :winter {
      after.born == before.born and after.arrived == before.arrived
    } else {
      after.exposed == before.exposed
    }
  }

  // Only a hunt counts one as eaten.
  claim every place in 0..strip_count {
    population.tallies[place].eaten_by == (old population).tallies[place].eaten_by
  }

  @spread(edit population, edit rng, strips, week)
  for place, strip in strips {
    @die(edit population, edit rng, place, strip, week)
    if season_of(week) is not :winter { @breed(edit population, edit rng, place, strip, week) }
  }
}

// Some go to a neighboring strip that has more food to spare, and more do if they're hungry.
fn Pest.spread(
  self,
  edit population: Population,
  edit rng: Rng,
  strips: [Strip; strip_count],
  week: Week,
) {
  // They all choose by how things stood before any moved, so that none moves twice.
  before = population
  var spare = [0; strip_count]
  for place, strip in strips { spare[place] = @room(strip, week) - before.count(place) }

  for from in 0..strip_count {
    to = best_in_sight(spare, from, @species.sight)
    if to == from { continue }

    surplus = max(-spare[from], 0)
    fleeing = share(edit rng, surplus, percent_fleeing_of_surplus, 100)
    roaming = share(edit rng, before.count(from) - surplus, percent_roaming, 100)
    population.move(from, to, fleeing + roaming)
  }
}

fn Pest.die(
  self,
  edit population: Population,
  edit rng: Rng,
  place: Place,
  strip: Strip,
  week: Week,
) {
  surplus = max(population.count(place) - @room(strip, week), 0)
  population.bury(place, :hunger, share(edit rng, surplus, percent_starved_of_surplus, 100))

  if season_of(week) is :winter {
    risk = @frailty * (100 - strip.cover)
    population.bury(place, :exposure, share(edit rng, population.count(place), risk, 100_000))
  }

  population.bury(place, :age, share(edit rng, population.count(place), aged_per_thousand, 1000))
}

// Births slow as the strip fills. A few also drift in from the grassland, so no farm is ever rid
// of them.
fn Pest.breed(
  self,
  edit population: Population,
  edit rng: Rng,
  place: Place,
  strip: Strip,
  week: Week,
) {
  count = population.count(place)
  room = @room(strip, week)
  if count >= room { return }

  population.bear(place, share(edit rng, count, @fertility * (room - count), 1000 * room))
  population.admit(place, share(edit rng, @drift, strip.cover, 100))
}
