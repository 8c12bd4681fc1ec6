// Plans for the tests, written as a word for each strip.
import ./calendar
import ./crops { Crop, CutWeek, Plan }
import ./farm { Farm, Plans }
import ./strip { Strip }

// A word is a crop's name, which may be followed by the week of its cut, as in "wheat:23".
pub fn patchwork(words: Str) -> Plans {
  var plans = farm.monoculture
  for place, word in words.words().list() {
    (name, week) = word.cut(':')
    crop = Crop.from_name(name) else panic("there's no crop {name}")
    plans[place] = Plan.usual(crop)
    if week?.to_int() is some(number) { plans[place].cut = CutWeek.of(number) }
  }

  plans
}

// Three wild strips, and cuts on six different dates.
pub const staggered =
  patchwork("barley wild millet wheat wild barley:17 millet:30 wheat:23 wild millet")

// The plan that README.md suggests starting from.
pub const hint = patchwork("barley wheat wild millet hay barley wheat wild millet hay")

pub table next_in_rotation(crop: Crop) -> Crop {
  :barley => :wheat
  :wheat  => :millet
  :millet => :hay
  :hay    => :barley
  :wild   => :wild
}

// Each strip's next crop, with its date as it comes.
pub fn rotated(plans: Plans) -> Plans {
  var next = plans
  for edit plan in next { plan = Plan.usual(next_in_rotation(plan.crop)) }
  next
}

// Runs a whole year under these plans.
pub fn run_year(edit land: Farm, plans: Plans) {
  for place, plan in plans { land.set_plan(place, plan) }
  for _ in 0..calendar.weeks_in_year { land.run_week() }
}

// A strip in each week of its first year, with no pests.
pub fn forecast(plan: Plan) -> List<Strip> { Strip.new(plan.crop).forecast(plan.cut) }

pub fn after_weeks(seed: u32, plans: Plans, weeks: Size) -> Farm {
  var land = Farm.new(seed, plans)
  for _ in 0..weeks { land.run_week() }
  land
}
