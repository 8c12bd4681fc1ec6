// How grain tires a strip's soil, and how grass rests it.
import ./crops { Crop }

pub const poorest = 40
pub const best = 100

// In percent of the best.
pub type Soil = Int where poorest <= it <= best

pub const gained_by_rest = 30
pub const lost_to_cut = 10
pub const lost_to_repeat = 10

pub fn is_same_grain(grown: Crop, next: Crop) -> Bool { grown.is_grain() and next == grown }

// The soil that `next` is sown in, after a year of `grown`.
pub fn after_year(before: Soil, grown: Crop, was_cut: Bool, next: Crop) -> Soil {
  claim result == match grown {
    :hay | :wild => min(before + 30, 100)
    :barley | :wheat | :millet =>
      max(before - (if was_cut { 10 } else { 0 }) - (if next == grown { 10 } else { 0 }), 40)
  }

  // Resting a strip is never wasted, and no way of growing grain mends it.
  claim if grown.is_grain() { result <= before } else { result > before or result == 100 }

  var points: Int = before
  if not grown.is_grain() { points += gained_by_rest }
  if grown.is_grain() and was_cut { points -= lost_to_cut }
  if is_same_grain(grown, next) { points -= lost_to_repeat }
  points.clamp(poorest, best)
}

// What's left of an amount on this soil, rounded down to a dollar.
pub fn scale(dollars: Size, percent: Soil) -> Size {
  claim 100 * result <= dollars * percent < 100 * (result + 1)

  dollars * percent / 100
}

test after_year {
  50, :hay, true, :hay        => 80
  50, :wild, false, :wheat    => 80
  90, :wild, true, :wild      => 100
  70, :wheat, true, :barley   => 60
  70, :wheat, true, :wild     => 60
  70, :wheat, true, :wheat    => 50
  70, :millet, false, :hay    => 70
  70, :barley, false, :barley => 60
  50, :wheat, true, :wheat    => 40
}
