// What happened in each of the latest weeks, for the graphs and the food web.
import ./calendar { weeks_in_year }
import ./census { Census }
import ./farm { Farm }
import ./species { Species, species_count }

// The widest graph shows this many, so older weeks are dropped.
pub const weeks_kept = 10 * weeks_in_year

pub data Sample {
  counts: [Size; species_count],
  // For each prey, how many each species ate.
  eaten: [[Size; species_count]; species_count] = [[0; species_count]; species_count],
  strips_cut: Size = 0,
}

pub fn Sample.count(self, kind: Species) -> Size { @counts[Int(kind)] }

pub fn Sample.meals(self, hunter: Species, prey: Species) -> Size { @eaten[Int(prey)][Int(hunter)] }

fn counts_in(census: Census) -> [Size; species_count] {
  var counts: [Size; species_count] = [0; species_count]
  for at, population in census.populations { counts[at] = population.total() }
  counts
}

fn meals_so_far(census: Census, hunter: Species, prey: Species) -> Size {
  census.of(prey).tallies.sum(tally => tally.eaten_by[Int(hunter)])
}

// The oldest week comes first.
pub type History { pub readonly samples: List<Sample> } where samples.size > 0

pub fn History.new(land: Farm) -> History {
  History { samples: [Sample { counts: counts_in(land.census) }] }
}

pub fn History.latest(self) -> Sample { @samples[@samples.size - 1] }

// Records the week that the farm has just run. `before` is the census from before that week.
pub fn History.record(edit self, before: Census, land: Farm) {
  var sample = Sample {
    counts: counts_in(land.census),
    strips_cut: land.strips.count(ground => ground.cut_done == land.last_week()),
  }

  for prey in Species.all {
    for hunter in Species.all {
      sample.eaten[Int(prey)][Int(hunter)] =
        meals_so_far(land.census, hunter, prey) - meals_so_far(before, hunter, prey)
    }
  }

  @samples.push(sample)
  if @samples.size > weeks_kept { @samples.remove(0) }
}
