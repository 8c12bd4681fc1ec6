// What will become of each strip if nothing more is changed. The pages show these, and the sowing
// takes its soil from the same forecast.
part of farm

// Whether the strip has been cut, or autumn has ended without that.
pub fn Farm.is_harvest_over(self, place: Place) -> Bool {
  @strips[place].cut_done is not none or @last_week() >= last_cut_week
}

// The week in which this year's crop was cut, or will be. It needn't be the date that's planned,
// which can be moved into the past, or moved after the cut.
pub fn Farm.cut_done_or_coming(self, place: Place) -> Week? {
  if @is_harvest_over(place) { return @strips[place].cut_done }
  max(try @cuts_due[place], @next_week())
}

// The soil that the next crop will be sown in, if nothing more is changed.
pub fn Farm.next_soil(self, place: Place) -> Soil {
  // At sowing, it goes by what really grew and whether that was really cut.
  claim if @weeks_run > 0 and @weeks_run % 48 == 0 {
    grown = @strips[place]
    next = @plan_to_sow(place).crop
    result == soil.after_year(grown.soil, grown.crop, grown.cut_done is not none, next)
  }

  if @weeks_run == 0 { return soil.best }
  ground = @strips[place]
  soil.after_year(
    ground.soil,
    ground.crop,
    @cut_done_or_coming(place) is not none,
    @plan_to_sow(place).crop,
  )
}

// What the next crop's cut would fetch on that soil, with no pests.
pub fn Farm.next_worth(self, place: Place) -> Size {
  soil.scale(@plan_to_sow(place).worth(), @next_soil(place))
}

// Whether this year's harvest is over, and the same grain will be sown again.
pub fn Farm.repeats_grain(self, place: Place) -> Bool {
  @is_harvest_over(place) and soil.is_same_grain(@strips[place].crop, @plan_to_sow(place).crop)
}

// The strip in each week from the next sowing. Grass starts from wherever this year leaves it.
pub fn Farm.forecast(self, place: Place) -> List<Strip> {
  var ground = @strips[place]
  if not @is_between_years() {
    rest_of_year = ground.forecast(@cuts_due[place], @next_week())
    ground = copy rest_of_year[rest_of_year.size - 1]
  }

  plan = @plan_to_sow(place)
  ground.sow(plan.crop, @next_soil(place))
  ground.forecast(plan.cut)
}
