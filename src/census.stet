// How many animals are on each strip, and how they got there. Only this module can change a count,
// and it does so only by recording a birth, a death or a move.
import ./species { Species, species_count }
import ./strip { Place, strip_count }

// The ways to die, other than being eaten.
pub type Death = hunger | exposure | age

// One species on one strip, and all that has happened to it there.
pub data Tally {
  count: Size = 0,
  born: Size = 0,
  // Moves from and to other strips.
  came: Size = 0,
  went: Size = 0,
  // Moves across the farm's boundary.
  arrived: Size = 0,
  departed: Size = 0,
  // A meal is recorded only here, as its prey's death, under the species that ate it.
  eaten_by: [Size; species_count] = [0; species_count],
  starved: Size = 0,
  exposed: Size = 0,
  aged: Size = 0,
}

pub spec fn is_accounted_for(tally: Tally) -> Bool {
  deaths = tally.eaten_by.sum() + tally.starved + tally.exposed + tally.aged
  moves = tally.came - tally.went + tally.arrived - tally.departed
  tally.count == tally.born - deaths + moves
}

spec fn died_of(tally: Tally, cause: Death) -> Int {
  match cause {
    :hunger => tally.starved
    :exposure => tally.exposed
    :age => tally.aged
  }
}

// One species across the farm.
pub type Population { pub readonly tallies: [Tally; strip_count] }
  claim every tally in @tallies { is_accounted_for(tally) }
  // Every animal that left for another strip got there.
  claim @tallies.sum(tally => tally.came) == @tallies.sum(tally => tally.went)

pub fn Population.new() -> Population { Population { tallies: [Tally {}; strip_count] } }

pub fn Population.count(self, place: Place) -> Size { @tallies[place].count }

pub fn Population.total(self) -> Size { @tallies.sum(tally => tally.count) }

// Whether the count on this strip has changed by this much, and no other strip has changed at all.
pub spec fn changed_by(before: Population, after: Population, place: Place, change: Int) -> Bool {
  after.tallies[place].count == before.tallies[place].count + change
    and every other in 0..strip_count {
      if other != place { after.tallies[other] == before.tallies[other] }
    }
}

pub fn Population.bear(edit self, place: Place, young: Size) {
  claim changed_by(old self, self, place, young)
  claim @tallies[place].born == old @tallies[place].born + young

  @tallies[place].count += young
  @tallies[place].born += young
}

pub fn Population.bury(edit self, place: Place, cause: Death, dead: Size) {
  require dead <= @count(place)
  claim changed_by(old self, self, place, -dead)
  claim every each_cause: Death {
    died_of(@tallies[place], each_cause)
      == died_of(old @tallies[place], each_cause) + if each_cause == cause { dead } else { 0 }
  }

  edit tally = @tallies[place]
  tally.count -= dead
  match cause {
    :hunger => tally.starved += dead
    :exposure => tally.exposed += dead
    :age => tally.aged += dead
  }
}

pub fn Population.feed_to(edit self, hunter: Species, place: Place, meals: Size) {
  require meals <= @count(place)
  claim changed_by(old self, self, place, -meals)
  claim @tallies[place].eaten_by[Int(hunter)] == old @tallies[place].eaten_by[Int(hunter)] + meals

  @tallies[place].count -= meals
  @tallies[place].eaten_by[Int(hunter)] += meals
}

pub fn Population.move(edit self, from: Place, to: Place, movers: Size) {
  require from != to and movers <= @count(from)
  claim @count(from) == (old self).count(from) - movers
  claim @count(to) == (old self).count(to) + movers
  claim @tallies.sum(tally => tally.count) == (old @tallies).sum(tally => tally.count)

  @tallies[from].count -= movers
  @tallies[from].went += movers
  @tallies[to].count += movers
  @tallies[to].came += movers
}

pub fn Population.admit(edit self, place: Place, newcomers: Size) {
  claim changed_by(old self, self, place, newcomers)
  claim @tallies[place].arrived == old @tallies[place].arrived + newcomers

  @tallies[place].count += newcomers
  @tallies[place].arrived += newcomers
}

pub fn Population.see_off(edit self, place: Place, leavers: Size) {
  require leavers <= @count(place)
  claim changed_by(old self, self, place, -leavers)
  claim @tallies[place].departed == old @tallies[place].departed + leavers

  @tallies[place].count -= leavers
  @tallies[place].departed += leavers
}

pub data Census { populations: [Population; species_count] }

pub fn Census.new() -> Census { Census { populations: [Population.new(); species_count] } }

pub fn Census.of(self, kind: Species) -> edit Population { @populations[Int(kind)] }
