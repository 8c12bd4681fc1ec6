// Each year's accounts, and whether the farm has met its goal.
import ./crops { Plan }
import ./hunters { Hunter }
import ./strip { Strip, strip_count }

pub const rent = 3800
pub const good_years_to_win = 5

pub fn costs_of(plans: [Plan]) -> Size { rent + plans.sum(plan => plan.crop.seed) }

pub data Year {
  sales: Size = 0,
  // Seed and rent, which are paid at sowing.
  costs: Size,
  // How much more the cuts would have fetched with no pests.
  lost_to_pests: Size = 0,
  // The fewest of each hunter at the end of any week.
  fewest: [Size; 3],
}

// Takes in how many of each hunter there are at the end of a week.
pub fn Year.note_fewest(edit self, counts: [Size; 3]) {
  claim self == Year { ..old self, fewest: @fewest }
  claim every at in 0..3 { @fewest[at] == min(old @fewest[at], counts[at]) }

  for at, count in counts { @fewest[at] = min(@fewest[at], count) }
}

pub fn Year.profit(self) -> Int { @sales - @costs }

pub fn Year.pays(self) -> Bool { @profit() > 0 }

pub fn Year.keeps(self, hunter: Hunter) -> Bool { @fewest[Int(hunter)] >= hunter.safe }

pub fn Year.is_good(self) -> Bool {
  // A year isn't good if it made no money, or if any hunter died out.
  claim if result {
    @sales > @costs and every count in @fewest { count > 0 }
  }

  claim result == (@sales > @costs and @fewest[0] >= 40 and @fewest[1] >= 8 and @fewest[2] >= 4)

  @pays() and Hunter.all.all(hunter => @keeps(hunter))
}

// A year that has ended, and its strips as it left them.
pub data FinishedYear { accounts: Year, strips: [Strip; strip_count] }

// How many of the latest years have all been good.
pub fn good_run(years: [FinishedYear]) -> Size {
  claim result <= years.size
    and every at in years.size - result..years.size { years[at].accounts.is_good() }
  claim result == years.size or not years[years.size - result - 1].accounts.is_good()

  last_bad = years.find_last_where(year => not year.accounts.is_good()) else return years.size
  years.size - 1 - last_bad
}

// The year that completed the first winning run, counting from 1.
pub fn year_of_win(years: [FinishedYear]) -> Size? {
  claim if result is some(year) { ends_five_good_years(years, year) }
  claim every year in 0..years.size + 1 {
    if ends_five_good_years(years, year) { result is some(first) and first <= year }
  }

  for end in good_years_to_win..=years.size {
    if good_run(years[..end]) >= good_years_to_win { return end }
  }

  none
}

spec fn ends_five_good_years(years: [FinishedYear], end: Int) -> Bool {
  5 <= end <= years.size and every at in end - 5..end { years[at].accounts.is_good() }
}
