// How a population got from what it was to what it is.
import ./census { Population, Tally }
import ./strip { Place }

pub data Account {
  opening: Int,
  born: Int,
  moved_in: Int,
  eaten: Int,
  starved: Int,
  exposed: Int,
  aged: Int,
  moved_out: Int,
  closing: Int,
}

pub spec fn balances(account: Account) -> Bool {
  deaths = account.eaten + account.starved + account.exposed + account.aged
  account.closing == account.opening + account.born - deaths + account.moved_in - account.moved_out
}

pub fn of_strip(earlier: Population, later: Population, place: Place) -> Account {
  claim balances(result)
  claim result.opening == earlier.count(place) and result.closing == later.count(place)

  then = earlier.tallies[place]
  now = later.tallies[place]
  Account {
    opening: then.count,
    born: now.born - then.born,
    moved_in: now.came - then.came + now.arrived - then.arrived,
    eaten: now.eaten_by.sum() - then.eaten_by.sum(),
    starved: now.starved - then.starved,
    exposed: now.exposed - then.exposed,
    aged: now.aged - then.aged,
    moved_out: now.went - then.went + now.departed - then.departed,
    closing: now.count,
  }
}

// Moves between strips cancel out, so only those across the boundary are counted.
pub fn of_farm(earlier: Population, later: Population) -> Account {
  claim balances(result)
  claim result.opening == earlier.total() and result.closing == later.total()

  Account {
    opening: earlier.total(),
    born: growth(earlier, later, tally => tally.born),
    moved_in: growth(earlier, later, tally => tally.arrived),
    eaten: growth(earlier, later, tally => tally.eaten_by.sum()),
    starved: growth(earlier, later, tally => tally.starved),
    exposed: growth(earlier, later, tally => tally.exposed),
    aged: growth(earlier, later, tally => tally.aged),
    moved_out: growth(earlier, later, tally => tally.departed),
    closing: later.total(),
  }
}

inline fn growth(earlier: Population, later: Population, part: fn(Tally) -> Int) -> Int {
  later.tallies.sum(tally => part(tally)) - earlier.tallies.sum(tally => part(tally))
}
