// The lives of lizards, kestrels and secretary birds, which need both food and cover.
import random { Rng }
import ./calendar { Season, Week, season_of }
import ./census { Census, Population, Tally }
import ./chance { share }
import ./crops { Percent }
import ./hunting { hidden, hunt, prospect, seek }
import ./species { Species }
import ./strip { Place, strip_count }

// `need` is one hunter's food for a summer week, counted in grasshoppers. `fertility` is the most
// young, and `aged` is the deaths from age, for each thousand in a week. `territories` is how many
// the farm has room for. A year isn't good if there are ever fewer than `safe`.
pub table Hunter | species: Species | need: Size | fertility: Size | aged: Size | territories: Size
    | safe: Size {
  lizard    | :lizard    | 1  | 160 | 10 | 380 | 40
  kestrel   | :kestrel   | 11 | 86  | 7  | 56  | 8
  secretary | :secretary | 17 | 100 | 3  | 28  | 4
}

pub fn Hunter.is_bird(self) -> Bool { self is not :lizard }

// Lizards sleep through the winter, when they can still freeze or be eaten.
pub fn Hunter.is_awake(self, season: Season) -> Bool { @is_bird() or season is not :winter }

// Hunters need the most food while they have young to raise, and more in the cold than in spring.
table percent_of_need(season: Season) -> Size {
  :spring            => 36
  :summer or :autumn => 100
  :winter            => 45
}

// Their food for a week, in hundredths of a grasshopper.
fn Hunter.need_in(self, season: Season) -> Size { @need * percent_of_need(season) }

// How well fed some hunters have lately been, in thousandths of what they need.
pub const well_fed = 1000
pub const starving = 770
pub const gorged = 2000

// At a feast a hunter kills far more than it needs, but gets no fatter than `gorged`.
const feast_percent_of_need = 450

// Cover this tall is all that a hunter needs to roost, nest or hide in.
pub const safe_cover = 50

const percent_of_lizards_roaming = 25
const starved_per_thousand = 230
const exposed_per_thousand = 45
const arrivals_per_thousand_weeks = 250

type Covers = [Percent; strip_count]

// The condition of one kind of hunter on each strip. Their numbers are in the census.
pub type Pack { pub readonly hunter: Hunter, conditions: [Size; strip_count] }

pub fn Pack.new(hunter: Hunter) -> Pack { Pack { hunter, conditions: [well_fed; strip_count] } }

// Their average condition, or none if there are none on the farm.
pub fn Pack.condition(self, census: Census) -> Size? {
  population = census.of(@hunter.species)
  if population.total() == 0 { return none }

  var sum = 0
  for place, condition in @conditions { sum += condition * population.count(place) }
  sum / population.total()
}

// A week in which they move, hunt, and then breed or die by how they've fared.
pub fn Pack.live(edit self, edit census: Census, edit rng: Rng, covers: Covers, week: Week) {
  claim @hunter == old @hunter
  claim every kind: Species, place: Place {
    keeps_its_seasons((old census).of(kind).tallies[place], census.of(kind).tallies[place], week)
  }

  // In their whole week, they take none of the prey that was hidden when their turn came.
  claim every prey: Species, place: Place {
    if prey != @hunter.species {
      census.of(prey).count(place) >= hidden((old census).of(prey).count(place), covers[place])
    }
  }

  // None dies of cold on a strip that has enough cover.
  claim every place: Place {
    if covers[place] >= 50 {
      census.of(@hunter.species).tallies[place].exposed
        == (old census).of(@hunter.species).tallies[place].exposed
    }
  }

  season = season_of(week)
  is_awake = @hunter.is_awake(season)
  if is_awake {
    if season is :winter | :spring { @welcome_wanderer(edit census, edit rng, covers, season) }
    @roam(edit census, edit rng, covers)
    for place, cover in covers {
      invariant every prey: Species, other: Place {
        before = (old census).of(prey).count(other)
        now = census.of(prey).count(other)
        if prey != @hunter.species {
          if other < place { now >= hidden(before, covers[other]) } else { now == before }
        }
      }

      @feed(edit census, edit rng, place, cover, season)
    }
  }

  edit population = census.of(@hunter.species)
  free_territories = max(@hunter.territories - population.total(), 0)
  for place in 0..strip_count {
    shelter = shelter_near(covers, place, @hunter.species.sight)
    if is_awake { @go_hungry(edit population, edit rng, place) }
    @wear_out(edit population, edit rng, place, shelter)
    if season is :summer | :autumn {
      @breed(edit population, edit rng, place, shelter, free_territories)
    }
  }
}

// Hunters are born only in summer and autumn, and come from outside only in winter and spring.
pub spec fn keeps_its_seasons(before: Tally, after: Tally, week: Week) -> Bool {
  if 12 <= week < 36 { after.arrived == before.arrived } else { after.born == before.born }
}

// The tallest cover within sight, up to as much as is any use.
fn shelter_near(covers: Covers, place: Place, sight: Size) -> Size {
  claim min(covers[place], safe_cover) <= result <= safe_cover

  var tallest = 0
  for other, cover in covers {
    if (other - place).abs() <= sight { tallest = max(tallest, cover) }
  }

  min(tallest, safe_cover)
}

// Before the breeding season, one may come from the grassland to look for a home. It stays if its
// kind is scarce here, and it finds food and cover.
fn Pack.welcome_wanderer(
  edit self,
  edit census: Census,
  edit rng: Rng,
  covers: Covers,
  season: Season,
) {
  kind = @hunter.species
  if census.of(kind).total() >= @hunter.safe { return }
  if rng.below(1000) >= arrivals_per_thousand_weeks { return }

  place = rng.below(strip_count)
  food = prospect(census, kind, place, covers[place], census.of(kind).count(place) + 1)
  if food >= @hunter.need_in(season) and shelter_near(covers, place, kind.sight) == safe_cover {
    census.of(kind).admit(place, 1)
    @blend_in(place, census.of(kind).count(place), well_fed)
  }
}

// They choose one at a time, so each sees where the others have gone and they spread out over the
// prey. Each chooses at most once.
fn Pack.roam(edit self, edit census: Census, edit rng: Rng, covers: Covers) {
  claim @hunter == old @hunter
  claim every other: Species {
    if other != @hunter.species { census.of(other) == (old census).of(other) }
  }

  kind = @hunter.species
  percent_roaming = if @hunter.is_bird() { 100 } else { percent_of_lizards_roaming }
  var turns = List<Place>()
  for place in 0..strip_count {
    turns.grow_by(share(edit rng, census.of(kind).count(place), percent_roaming, 100), place)
  }

  rng.shuffle(edit turns)
  for from in turns {
    to = seek(edit census, kind, from, covers)
    if to != from { @blend_in(to, census.of(kind).count(to), @conditions[from]) }
  }
}

// Averages a newcomer's condition into a strip's. `count` includes the newcomer.
fn Pack.blend_in(edit self, place: Place, count: Size, condition: Size) {
  @conditions[place] = (@conditions[place] * (count - 1) + condition + count / 2) / count
}

// Condition follows the last few weeks' meals, so a feast can't be stored for long.
fn Pack.feed(
  edit self,
  edit census: Census,
  edit rng: Rng,
  place: Place,
  cover: Percent,
  season: Season,
) {
  count = census.of(@hunter.species).count(place)
  if count == 0 { return }

  need = @hunter.need_in(season)
  bellyful = need * feast_percent_of_need / 100
  food = hunt(edit census, edit rng, @hunter.species, place, cover, bellyful)
  fed = 100 * food * well_fed / (count * need)
  @conditions[place] = min((2 * @conditions[place] + fed) / 3, gorged)
}

// Half of the birds that can't find food leave the farm before they starve.
fn Pack.go_hungry(self, edit population: Population, edit rng: Rng, place: Place) {
  hunger = max(starving - @conditions[place], 0)
  lost = share(edit rng, population.count(place), starved_per_thousand * hunger, 1000 * starving)
  leavers = if @hunter.is_bird() { share(edit rng, lost, 1, 2) } else { 0 }
  population.see_off(place, leavers)
  population.bury(place, :hunger, lost - leavers)
}

fn Pack.wear_out(self, edit population: Population, edit rng: Rng, place: Place, shelter: Size) {
  claim every other: Place {
    if other != place or shelter == safe_cover {
      population.tallies[other].exposed == (old population).tallies[other].exposed
    }
  }

  risk = exposed_per_thousand * (safe_cover - shelter)
  population.bury(
    place,
    :exposure,
    share(edit rng, population.count(place), risk, 1000 * safe_cover),
  )
  population.bury(place, :age, share(edit rng, population.count(place), @hunter.aged, 1000))
}

// Raising young takes food to spare, cover to nest in and a free territory.
fn Pack.breed(
  self,
  edit population: Population,
  edit rng: Rng,
  place: Place,
  shelter: Size,
  free_territories: Size,
) {
  plenty = max(@conditions[place] - well_fed, 0)
  part = @hunter.fertility * plenty * shelter * free_territories
  whole = 1000 * (gorged - well_fed) * safe_cover * @hunter.territories
  population.bear(place, share(edit rng, population.count(place), part, whole))
}
