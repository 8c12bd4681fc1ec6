// Plans for the tests, written as a word for each strip.
import ./crops { Crop, CutWeek, Plan }
import ./farm { Plans }
import ./strip { Strip }

// A word is a crop's name, which may be followed by the week of its cut, as in "wheat:23".
pub fn patchwork(words: Str) -> Plans {
  var plans = farm.monoculture
  for place, word in words.words().list() {
    (name, week) = word.cut(':')
    crop = Crop.from_name(name) else panic("there's no crop {name}")
    plans[place] = Plan.usual(crop)
    if week?.to_int() is some(number) { plans[place].cut = CutWeek.of(number) }
  }

  plans
}

// Three wild strips, and cuts on six different dates.
pub const staggered =
  patchwork("barley wild millet wheat wild barley:17 millet:30 wheat:23 wild millet")

// The plan that README.md suggests starting from.
pub const hint = patchwork("barley wheat wild millet hay barley wheat wild millet hay")

// A strip in each week of its first year, with no pests.
pub fn forecast(plan: Plan) -> List<Strip> { Strip.new(plan.crop).forecast(plan.cut) }
