// What a strip can grow, and what the player has planned for it.
import ./calendar { Week }

pub type Percent = Int where 0 <= it <= 100

// A crop comes up in the week `sprouts`, and is worth its whole `price` in the week `ripens`.
// `height` is the cover that it gives when full grown, and `seed` is its cost each year.
pub table Crop | title: Str | sprouts: Week | ripens: Week | height: Percent | price: Size
    | seed: Size {
  barley | "Barley" | 0 | 14 | 70  | 925  | 100
  wheat  | "Wheat"  | 2 | 20 | 82  | 1000 | 100
  millet | "Millet" | 8 | 27 | 82  | 1075 | 100
  hay    | "Hay"    | 0 | 12 | 55  | 350  | 75
  wild   | "Wild"   | 0 | 12 | 100 | 0    | 0
}

// Grain is sown in bare ground each spring and dies when it's cut. Grass grows back.
pub fn Crop.is_grain(self) -> Bool { self is :barley | :wheat | :millet }

// A wild strip has no place in the rotation.
pub table next_in_rotation(crop: Crop) -> Crop? {
  :barley => :wheat
  :wheat  => :millet
  :millet => :hay
  :hay    => :barley
  :wild   => none
}

const weeks_to_ripen = 5
const percent_shed_each_week = 2

// How much of its price a crop would fetch in this week, if no pest had touched it.
pub fn Crop.ripeness(self, week: Week) -> Percent {
  claim (result == 0) == (week < @ripens - 4)
  claim if week >= @ripens { result == 100 - 2 * (week - @ripens) } else { result < 100 }

  weeks_late = week - @ripens
  if weeks_late <= -weeks_to_ripen { return 0 }
  if weeks_late < 0 { return 100 + weeks_late * 100 / weeks_to_ripen }
  100 - weeks_late * percent_shed_each_week
}

// What a cut would fetch on the best soil, with no pests.
pub fn Crop.worth_in(self, week: Week) -> Size { @price * @ripeness(week) / 100 }

// The cutters work from late spring until the end of autumn.
pub const first_cut_week = 8
pub const last_cut_week = 35

pub type CutWeek = Int where first_cut_week <= it <= last_cut_week

// With no `cut`, the strip is left standing.
pub data Plan { crop: Crop, cut: CutWeek? }

// A crop that's cut as soon as it's ripe, or a wild strip that's left alone.
pub fn Plan.usual(crop: Crop) -> Plan {
  Plan { crop, cut: if crop is :wild { none } else { CutWeek.of(crop.ripens) } }
}

pub fn Plan.cut_name(self) -> Text {
  if @cut is some(week) { calendar.short_name(week) } else { "never" }
}

// What the cut would fetch on the best soil, with no pests.
pub fn Plan.worth(self) -> Size {
  if @cut is some(week) { @crop.worth_in(week) } else { 0 }
}

pub type Direction = earlier | later

// The same crop, cut a week earlier or later. Leaving the strip uncut comes after the last week.
pub fn Plan.moved(self, direction: Direction) -> Plan {
  week = @cut else last_cut_week + 1
  cut = match direction {
    :earlier => CutWeek.of(max(week - 1, first_cut_week))
    :later => CutWeek.of(week + 1)
  }

  Plan { ..self, cut }
}
