// What hunters can see, what they catch and where they would rather be.
import random { Rng }
import ./census { Census, Population, changed_by }
import ./chance { share }
import ./crops { Percent }
import ./species { Species, hunters_to_catch_half }
import ./strip { Place, strip_count }

const percent_hidden_by_full_cover = 95

pub fn hidden(count: Size, cover: Percent) -> Size {
  claim result <= count

  // Bare ground hides nothing. Tall cover hides much of the prey, but never all of it.
  claim if cover == 0 { result == 0 }
  claim if cover >= 60 { result >= count / 2 }
  claim if count > 0 { result < count }

  count * cover * percent_hidden_by_full_cover / 10_000
}

pub proof fn taller_cover_hides_no_less(count: Size, low: Percent, tall: Percent) {
  require low <= tall
  claim hidden(count, low) <= hidden(count, tall)
}

pub fn in_view(count: Size, cover: Percent) -> Size { count - hidden(count, cover) }

// The food that each of this many hunters could catch on a strip in a week, in hundredths of a
// grasshopper. The more of them there are, the less each gets.
pub fn prospect(
  census: Census,
  hunter: Species,
  place: Place,
  cover: Percent,
  hunters: Size,
) -> Size {
  claim result == food_for_each(census, hunter, place, cover, hunters)
  claim result == 0 or has_prey(census, hunter, place)

  Species.all.sum(prey => match hunters_to_catch_half(hunter, prey) {
    some(half) => {
      100 * prey.nourishment * in_view(census.of(prey).count(place), cover) / (hunters + half)
    }
    none => 0
  })
}

// The claims' own account of `prospect`, which is a share of each prey that isn't hidden.
spec fn food_for_each(
  census: Census,
  hunter: Species,
  place: Place,
  cover: Percent,
  hunters: Int,
) -> Int {
  food_from(:grasshopper, census.of(:grasshopper).count(place), cover, hunter, hunters)
    + food_from(:mouse, census.of(:mouse).count(place), cover, hunter, hunters)
    + food_from(:lizard, census.of(:lizard).count(place), cover, hunter, hunters)
}

spec fn food_from(prey: Species, count: Int, cover: Percent, hunter: Species, hunters: Int) -> Int {
  half = hunters_to_catch_half(hunter, prey) else return 0
  seen = count - count * cover * percent_hidden_by_full_cover / 10_000
  100 * prey.nourishment * seen / (max(hunters, 0) + half)
}

spec fn has_prey(census: Census, hunter: Species, place: Place) -> Bool {
  any prey: Species { hunter.eats(prey) and census.of(prey).count(place) > 0 }
}

// Lets one species hunt on one strip for a week, and returns the food that it got. Each hunter
// stops at about `bellyful` hundredths of a grasshopper, so most of a feast gets away.
pub fn hunt(
  edit census: Census,
  edit rng: Rng,
  hunter: Species,
  place: Place,
  cover: Percent,
  bellyful: Size,
) -> Size {
  // The food is exactly the animals that are gone from this strip.
  claim result
    == nourishment_lost(old census, census, :grasshopper, place)
      + nourishment_lost(old census, census, :mouse, place)
      + nourishment_lost(old census, census, :lizard, place)
  claim every kind: Species {
    before = (old census).of(kind)
    after = census.of(kind)
    meals = before.count(place) - after.count(place)
    meals >= 0
      and changed_by(before, after, place, -meals)
      and after.tallies[place].eaten_by[Int(hunter)]
        == before.tallies[place].eaten_by[Int(hunter)] + meals
      and after.count(place) >= hidden(before.count(place), cover)
      and if not hunter.eats(kind) or (old census).of(hunter).count(place) == 0 { meals == 0 }
  }

  hunters = census.of(hunter).count(place)
  on_offer = prospect(census, hunter, place, cover, hunters)
  if hunters == 0 or on_offer == 0 { return 0 }

  effort = Effort { hunter, hunters, wanted: min(bellyful, on_offer), on_offer }
  catch_prey(edit census.of(:grasshopper), edit rng, :grasshopper, place, cover, effort)
    + catch_prey(edit census.of(:mouse), edit rng, :mouse, place, cover, effort)
    + catch_prey(edit census.of(:lizard), edit rng, :lizard, place, cover, effort)
}

spec fn nourishment_lost(before: Census, after: Census, prey: Species, place: Place) -> Int {
  prey.nourishment * (before.of(prey).count(place) - after.of(prey).count(place))
}

// Who is hunting, and how much they want of what they could catch.
type Effort { hunter: Species, hunters: Size, wanted: Size, on_offer: Size }
  where wanted <= on_offer and on_offer > 0

fn catch_prey(
  edit population: Population,
  edit rng: Rng,
  prey: Species,
  place: Place,
  cover: Percent,
  effort: Effort,
) -> Size {
  half = hunters_to_catch_half(effort.hunter, prey) else return 0
  seen = in_view(population.count(place), cover)
  within_reach = share(edit rng, seen, effort.hunters, effort.hunters + half)
  meals = share(edit rng, within_reach, effort.wanted, effort.on_offer)
  population.feed_to(effort.hunter, place, meals)
  meals * prey.nourishment
}

// The best strip that can be detected from here. Of two that are as good it's the nearer, so an
// animal that can do no better stays.
pub fn best_in_sight(worth: [Int; strip_count], from: Place, sight: Size) -> Place {
  claim (result - from).abs() <= sight
  claim every other in 0..strip_count {
    if (other - from).abs() <= sight { worth[other] <= worth[result] }
  }

  claim result == from or worth[result] > worth[from]

  var best: Place = from
  for other in 0..strip_count {
    distance = (other - from).abs()
    if distance > sight { continue }

    is_nearer = distance < (best - from).abs()
    if worth[other] > worth[best] or (worth[other] == worth[best] and is_nearer) { best = other }
  }

  best
}

// How good each strip's hunting would be for a hunter that's now at `from`, once it had joined the
// others there.
fn prospects(
  census: Census,
  hunter: Species,
  from: Place,
  covers: [Percent; strip_count],
) -> [Int; strip_count] {
  claim every place: Place {
    result[place] == score(census, hunter, from, place, covers[place])
  }

  claim every place: Place {
    result[place] == 0 or (result[place] > 0 and has_prey(census, hunter, place))
  }

  var worth = [0; strip_count]
  for place in 0..strip_count {
    hunters = census.of(hunter).count(place) + if place == from { 0 } else { 1 }
    worth[place] = prospect(census, hunter, place, covers[place], hunters)
  }

  worth
}

// How a strip looks to a hunter at `from`, which would be one more mouth on any other.
spec fn score(census: Census, hunter: Species, from: Place, place: Place, cover: Percent) -> Int {
  hunters = census.of(hunter).count(place) + if place == from { 0 } else { 1 }
  food_for_each(census, hunter, place, cover, hunters)
}

// Moves one hunter to the best hunting that it can detect, and returns where it ends up.
pub fn seek(
  edit census: Census,
  hunter: Species,
  from: Place,
  covers: [Percent; strip_count],
) -> Place {
  require census.of(hunter).count(from) > 0
  claim (result - from).abs() <= hunter.sight
  claim result == best_in_sight(prospects(old census, hunter, from, covers), from, hunter.sight)
  claim if result == from {
    census == old census
  } else {
    census.of(hunter).count(result) == (old census).of(hunter).count(result) + 1
      and census.of(hunter).count(from) == (old census).of(hunter).count(from) - 1
  }

  // No strip in sight is better than the one that it ends up on, and it leaves only for a better.
  claim every other: Place {
    if (other - from).abs() <= hunter.sight {
      score(old census, hunter, from, other, covers[other])
        <= score(old census, hunter, from, result, covers[result])
    }
  }

  claim result == from
    or score(old census, hunter, from, result, covers[result])
      > score(old census, hunter, from, from, covers[from])

  // It never leaves for a strip that has nothing for it to eat.
  claim result == from or has_prey(old census, hunter, result)

  to = best_in_sight(prospects(census, hunter, from, covers), from, hunter.sight)
  if to != from { census.of(hunter).move(from, to, 1) }
  to
}
