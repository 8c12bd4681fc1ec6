// The whole farm, a week at a time. The same seed and the same choices always give the same years.
//
// A `Plan` is a crop and the date for its cut. Each strip has four, which often differ:
//
//     chosen_plans[place]        what the player last chose for it
//     standing_plan(place)       what's in the ground, which is the same crop until the next sowing
//     plan_to_sow(place)         what that sowing will use: the chosen plan, or else rotation's
//     Game.shown_plan(place)     what the open page shows, which is the chosen one or the one to sow
//
// The standing crop's cut has three weeks, since a date can be moved into the past or after the
// cut:
//
//     cuts_due[place]            the standing plan's date
//     strips[place].cut_done     the week in which it was really cut, once it has been
//     cut_done_or_coming(place)  that week, or else the one in which it's really going to be
part farm/forecasts, farm/planning, farm/proofs, farm/record, farm/week, farm/week_rules

import random { Rng }
import ./books { FinishedYear, Year }
import ./calendar { Week, weeks_in_year }
import ./census { Census, Population }
import ./crops { CutWeek, Percent, Plan, last_cut_week }
import ./hunters { Hunter, Pack, keeps_its_seasons }
import ./hunting
import ./pests { Pest }
import ./soil { Soil }
import ./species { Species }
import ./strip { Place, Strip, strip_count }

pub type Plans = [Plan; strip_count]

// What the last owner did: all wheat, and all cut at once.
pub const monoculture: Plans = [Plan.usual(:wheat); strip_count]

pub type Farm {
  pub readonly chosen_plans: Plans,
  pub readonly is_rotating: Bool = false,
  pub readonly strips: [Strip; strip_count],
  pub readonly cuts_due: [CutWeek?; strip_count],
  pub readonly census: Census,
  pub readonly packs: [Pack; 3],
  pub readonly weeks_run: Size = 0,
  // The year that's under way, or the one just finished until the next is sown.
  pub readonly year: Year,
  pub readonly finished_years: List<FinishedYear> = [],
  // The worth of what each pest ate in the last week.
  pub readonly crops_eaten: [Size; 2] = [0, 0],
  rng: Rng,
}
  // If the chosen crop is the one that's in the ground, the two share one date.
  claim every place in 0..strip_count {
    if @chosen_plans[place].crop == @strips[place].crop {
      @cuts_due[place] == @chosen_plans[place].cut
    }
  }
  // Before the first year, no crop waits behind another.
  claim if @weeks_run == 0 {
    every place in 0..strip_count {
      @chosen_plans[place].crop == @strips[place].crop and @strips[place].cut_done is none
    }
  }
  // The first year's soil is the best, whatever was chosen before sowing.
  claim if @weeks_run < 48 {
    every place in 0..strip_count { @strips[place].soil == 100 }
  }
  // The player has been paid once for each of this year's cuts, and for nothing else.
  claim @year.sales == @strips.sum(ground => ground.earned())
  // Every finished year is on record, and its cuts add up to its sales.
  claim @finished_years.size == @weeks_run / 48
  claim every finished in @finished_years {
    finished.accounts.sales == finished.strips.sum(ground => ground.earned())
  }

table first_on_farm(kind: Species) -> Size {
  :grasshopper => 900
  :mouse       => 70
  :lizard      => 80
  :kestrel     => 16
  :secretary   => 8
}

pub fn Farm.new(seed: u32, plans: Plans) -> Farm {
  var census = Census.new(), rng = random.new(seed)
  for kind in Species.all {
    for _ in 0..first_on_farm(kind) { census.of(kind).admit(rng.below(strip_count), 1) }
  }

  // A Farm has to meet its claims as soon as it's built, so its plans, strips and dates must agree.
  // Ten wild strips plainly do, and `set_plan` keeps them agreeing as it lays out the real ones.
  var land = Farm {
    chosen_plans: [Plan.usual(:wild); strip_count],
    strips: [Strip.new(:wild); strip_count],
    cuts_due: [none; strip_count],
    census,
    packs: [Pack.new(:lizard), Pack.new(:kestrel), Pack.new(:secretary)],
    year: Year { costs: 0, fewest: hunter_counts(census) },
    rng,
  }

  for place, plan in plans { land.set_plan(place, plan) }
  land
}

fn hunter_counts(census: Census) -> [Size; 3] {
  claim every hunter: Hunter { result[Int(hunter)] == census.of(hunter.species).total() }

  [census.of(:lizard).total(), census.of(:kestrel).total(), census.of(:secretary).total()]
}

// The week that `run_week` will run.
pub fn Farm.next_week(self) -> Week { @weeks_run % weeks_in_year }

// The week that the farm is shown in, which is the first until one has run.
pub fn Farm.last_week(self) -> Week { max(@weeks_run - 1, 0) % weeks_in_year }

pub fn Farm.is_between_years(self) -> Bool { @next_week() == 0 }
