// Runs farms and games for the tests, with no screen.
import ./books { FinishedYear, Year, year_of_win }
import ./calendar { weeks_in_year }
import ./crops { Crop, CutWeek, Plan }
import ./farm { Farm, Plans }
import ./game { Game }
import ./strip { Place, Strip, strip_count }

pub fn farm_after_weeks(seed: u32, plans: Plans, weeks: Size) -> Farm {
  var land = Farm.new(seed, plans)
  for _ in 0..weeks { land.run_week() }
  land
}

pub fn game_after_weeks(seed: u32, plans: Plans, weeks: Size) -> Game {
  var current = Game.new(seed, plans)
  for _ in 0..weeks { current.run_week() }
  current
}

pub fn replan(edit land: Farm, plans: Plans) {
  for place, plan in plans { land.set_plan(place, plan) }
}

// Runs a whole year under these plans.
pub fn run_year(edit land: Farm, plans: Plans) {
  replan(edit land, plans)
  for _ in 0..weeks_in_year { land.run_week() }
}

// Runs to the end of any year that's under way, and then this many more.
pub fn run_years(edit current: Game, count: Size) {
  end = weeks_in_year * (current.farm.years_sown() + count)
  while current.farm.weeks_run < end { current.run_week() }
}

// This is the tests' own copy of the order, so that a slip in the program's shows.
pub table next_in_rotation(crop: Crop) -> Crop {
  :barley => :wheat
  :wheat  => :millet
  :millet => :hay
  :hay    => :barley
  :wild   => :wild
}

// What a player with rotation off would do just before a sowing: choose the next crop for each
// strip that would grow the same one again.
pub fn rotate_by_hand(edit current: Game) {
  for place in 0..strip_count {
    current.selected = place
    grown = current.farm.strips[place].crop
    if current.farm.chosen_plans[place].crop == grown {
      current.choose_crop(next_in_rotation(grown))
    }
  }
}

// Sows `first`, and runs these years, rotating by hand after each. With a `date`, every strip but
// the wild ones is cut on that one.
pub fn run_rotating_by_hand(edit current: Game, first: Plans, years: Size, date: CutWeek? = none) {
  replan(edit current.farm, first)
  for _ in 0..years {
    for place, plan in copy current.farm.chosen_plans {
      if date is not none and plan.crop is not :wild {
        current.farm.set_plan(place, Plan { ..plan, cut: date })
      }
    }

    run_years(edit current, 1)
    rotate_by_hand(edit current)
  }
}

// A record with these accounts, for the tests that don't look at its strips.
pub fn on_record(years: [Year]) -> List<FinishedYear> {
  years.map(accounts => FinishedYear { accounts, strips: [Strip.new(:wild); strip_count] })
}

pub fn accounts_of(land: Farm) -> List<Year> { land.finished_years.map(year => year.accounts) }

pub fn profits(land: Farm) -> List<Int> { land.finished_years.map(year => year.accounts.profit()) }

// A strip's crop in each year, such as "wheat millet".
pub fn grown(land: Farm, place: Place) -> Text {
  List.filled_by(land.years_sown(), year => land.strips_in(year)[place].crop.name).join(" ")
}

// A strip's cut in each year, and what it sold for, such as "Sum 9 for 767" or "never".
pub fn harvests(land: Farm, place: Place) -> List<Text> {
  List.filled_by(land.years_sown(), year => {
    ground = land.strips_in(year)[place]
    week = ground.cut_done else return "never"
    "{calendar.short_name(week)} for {ground.sale() else panic("a cut has a sale")}"
  })
}

// A farm for each seed from 0, after seven years of rotating by hand.
pub fn rotating_farms(first: Plans, games: Size = 10, date: CutWeek? = none) -> List<Farm> {
  List.filled_by(games, seed => {
    var current = Game.new(u32(seed), first)
    run_rotating_by_hand(edit current, first, 7, date)
    current.farm
  })
}

pub fn has_won(land: Farm) -> Bool { year_of_win(land.finished_years) is not none }
