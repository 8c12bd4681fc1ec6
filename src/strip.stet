// The plants on one strip: how they grow, what they offer the animals, and what they sell for.
import ./calendar { Week, season_of }
import ./crops { Crop, CutWeek, Percent, last_cut_week }
import ./soil { Soil }

pub const strip_count = 10

// A strip's position, from the west.
pub type Place = Int where 0 <= it < strip_count

pub const stubble_cover = 5
const grass_growth_each_week = 6

// Pest damage is counted in ten-thousandths of the crop.
const whole_crop = 10_000

pub type CropShare = Int where 0 <= it <= whole_crop

pub type Strip {
  // What's in the ground, which stays until the next sowing whatever the plan says.
  pub readonly crop: Crop,
  pub readonly cover: Percent,
  pub readonly soil: Soil = soil.best,
  // The week in which this year's crop was cut.
  pub readonly cut_done: Week? = none,
  pub readonly uneaten: CropShare = whole_crop,
}
  // No strip is ever cut in winter, which is the last 12 of the year's 48 weeks.
  claim if @cut_done is some(week) { week < 36 }

// What a cut sold for, and how much more it would have fetched with no pests.
pub data Harvest { sale: Size, lost: Size }

// What this year's cut has earned: the crop's worth in that week and on this soil, less the share
// that pests ate.
pub spec fn Strip.earned(self) -> Int {
  claim 0 <= result <= @crop.price

  week = @cut_done else return 0
  @crop.price * @crop.ripeness(week) / 100 * @soil / 100 * @uneaten / 10_000
}

// What this year's cut sold for, or none if there hasn't been one.
pub fn Strip.sale(self) -> Size? {
  claim (result is none) == (@cut_done is none)
  claim if result is some(dollars) { dollars == @earned() }

  @harvest_in(try @cut_done).sale
}

// What a cut in this week would sell for, and lose to the pests.
fn Strip.harvest_in(self, week: Week) -> Harvest {
  worth = @worth_in(week)
  sale = worth * @uneaten / whole_crop
  Harvest { sale, lost: worth - sale }
}

// What a cut in this week would fetch with no pests.
pub fn Strip.worth_in(self, week: Week) -> Size { soil.scale(@crop.worth_in(week), @soil) }

// A strip on the eve of its first spring. Grass is already established.
pub fn Strip.new(crop: Crop) -> Strip {
  Strip { crop, cover: if crop.is_grain() { 0 } else { winter_cover(crop) } }
}

// Starts a year. The strip is ploughed unless it stays under the same grass.
pub fn Strip.sow(edit self, crop: Crop, sown_in: Soil) {
  claim @crop == crop and @cut_done is none and @soil == sown_in

  cover = if crop == @crop and not crop.is_grain() { @cover } else { 0 }
  self = Strip { crop, cover, soil: sown_in }
}

// The strip as `sow` leaves it. This is for claims, which can't call a method that edits.
pub fn Strip.sown(self, crop: Crop, sown_in: Soil) -> Strip {
  var ground = self
  ground.sow(crop, sown_in)
  ground
}

fn winter_cover(crop: Crop) -> Percent { crop.height * 2 / 3 }

pub fn Strip.grow(edit self, week: Week) {
  claim @crop == old @crop and @cut_done == old @cut_done and @earned() == (old self).earned()

  crop = @crop
  if season_of(week) is :winter {
    if @cover > winter_cover(crop) { @cover = max(@cover - 4, winter_cover(crop)) }
  } else if not crop.is_grain() {
    @cover = min(@cover + grass_growth_each_week, crop.height)
  } else if @cut_done is none and week >= crop.sprouts {
    // Grain reaches its full height a little before it's ripe.
    weeks_to_full_height = crop.ripens - crop.sprouts - 3
    @cover = min(crop.height * (week - crop.sprouts + 1) / weeks_to_full_height, crop.height)
  }
}

// Cuts the strip if its week has come and it's still standing, unless autumn is over.
pub fn Strip.cut_if_due(edit self, cut_due: CutWeek?, week: Week) -> Harvest? {
  claim (result is not none)
    == (old @cut_done is none and cut_due is some(due) and due <= week < 36)
  claim if result is none {
    self == old self
  } else {
    @cut_done == week and @cover <= stubble_cover
  }

  claim @crop == old @crop
  claim if result is some(harvest) { harvest.sale + harvest.lost <= @crop.price }
  claim if result is some(harvest) {
    harvest.sale == @earned() and harvest.sale + harvest.lost == @crop.worth_in(week) * @soil / 100
  }

  due = try cut_due
  if @cut_done is not none or week < due or week > last_cut_week { return none }

  @cut_done = week
  @cover = min(@cover, stubble_cover)
  @harvest_in(week)
}

// Whether there's a crop here that pests could spoil.
pub fn Strip.is_at_risk(self) -> Bool { @crop.price > 0 and @cut_done is none and @cover > 0 }

// Pests eat `bites` ten-thousandths of what's left of the crop. Returns what that was worth.
pub fn Strip.be_eaten(edit self, bites: Size) -> Size {
  claim @crop == old @crop and @cut_done == old @cut_done and @earned() == (old self).earned()
  claim @cover == old @cover

  if not @is_at_risk() { return 0 }
  eaten = @uneaten * min(bites, whole_crop) / whole_crop
  @uneaten -= eaten
  soil.scale(@crop.price, @soil) * eaten / whole_crop
}

pub fn Strip.percent_eaten(self) -> Percent { (whole_crop - @uneaten) / 100 }

// Returns none unless the strip has been cut by this week.
pub fn Strip.weeks_since_cut(self, week: Week) -> Size? { Size.of(week - try @cut_done) }

// How much greenery there is for grasshoppers.
pub fn Strip.leaves(self) -> Percent {
  match @crop {
    :barley | :wheat | :millet => if @cut_done is none { max(@cover, 3) } else { 3 }
    :hay => @cover * 2 / 3
    :wild => 45
  }
}

// How much seed there is for mice. A cut spills some grain, which is soon gone.
pub fn Strip.seeds(self, week: Week) -> Percent {
  if @crop is :wild { return 20 }
  if @crop is :hay { return @cover / 4 }
  match @weeks_since_cut(week) {
    none => max(@cover * (50 + @crop.ripeness(week) / 2) / 100, 3)
    some(0) => 50
    some(1) => 25
    some(_) => 3
  }
}

// The strip as it would stand in each week from `first` to the end of the year, with no pests.
pub fn Strip.forecast(self, cut: CutWeek?, first: Week = 0) -> List<Strip> {
  var strip = self, weeks = List<Strip>()
  for week in first..calendar.weeks_in_year {
    strip.grow(week)
    _ = strip.cut_if_due(cut, week)
    weeks.push(strip)
  }

  weeks
}
