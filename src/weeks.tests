// Runs the real farm, and shows each of its weeks to a test as what it changed in the census.
import ./calendar { Season, Week, weeks_in_year }
import ./census { Tally }
import ./farm { Farm, Plans, monoculture }
import ./games { replan }
import ./hunters { Hunter }
import ./patchworks { staggered }
import ./species { Species }
import ./strip { Place, Strip }

pub data RunWeek { before: Farm, after: Farm }

pub fn RunWeek.of(before: Farm) -> RunWeek {
  var after = copy before
  after.run_week()
  RunWeek { before, after }
}

// Whatever `plans` is, the farm also thrives, is ruined and starts to recover.
pub fn for_each_week(seed: u32, plans: Plans, check: fn(RunWeek)) {
  var land = Farm.new(seed, staggered)
  for sown in [staggered, plans, monoculture, staggered] {
    replan(edit land, sown)
    for _ in 0..weeks_in_year {
      week = RunWeek.of(land)
      check(week)
      land = week.after
    }
  }
}

pub fn RunWeek.number(self) -> Week { @before.weeks_run % 48 }

pub fn RunWeek.season(self) -> Season { [Season.spring, :summer, :autumn, :winter][@number() / 12] }

// What happened in this week alone. Its `count` is the one that the week began with.
pub fn RunWeek.tally(self, kind: Species, place: Place) -> Tally {
  then = @before.census.of(kind).tallies[place]
  now = @after.census.of(kind).tallies[place]
  var eaten_by = now.eaten_by
  for hunter, meals in then.eaten_by { eaten_by[hunter] -= meals }
  Tally {
    count: then.count,
    born: now.born - then.born,
    came: now.came - then.came,
    went: now.went - then.went,
    arrived: now.arrived - then.arrived,
    departed: now.departed - then.departed,
    eaten_by,
    starved: now.starved - then.starved,
    exposed: now.exposed - then.exposed,
    aged: now.aged - then.aged,
  }
}

// How many hunters were on a strip once they had all moved, which is when they hunt.
pub fn RunWeek.hunters_on(self, kind: Species, place: Place) -> Size {
  tally = @tally(kind, place)
  tally.count + tally.arrived + tally.came - tally.went
}

// How many of a prey were on a strip when this hunter's turn came. Lizards go first, then kestrels
// and secretary birds, and the pests last.
pub fn RunWeek.prey_for(self, hunter: Species, prey: Species, place: Place) -> Size {
  tally = @tally(prey, place)
  if prey is :lizard {
    return @after.census.of(prey).count(place) + tally.eaten_by[Int(hunter)..].sum()
  }

  tally.count - tally.eaten_by[..Int(hunter)].sum()
}

// Full cover hides 95% of the prey.
pub fn not_hidden(count: Size, ground: Strip) -> Size { count - count * ground.cover * 95 / 10_000 }

// These are from README.md, so that a slip in the program's own table shows.
pub table sight_of(hunter: Hunter) -> Size {
  :lizard    => 1
  :kestrel   => 4
  :secretary => 3
}

// Chance only decides which way a share is rounded, so this holds for every seed.
pub fn is_rounded(animals: Int, part: Int, whole: Int) -> Bool {
  part / whole <= animals <= part.ceil_div(whole)
}
