// The whole farm, a week at a time. The same seed and the same choices always give the same years.
//
// A `Plan` is a crop and the date for its cut. Each strip has four, which often differ:
//
//     chosen_plans[place]        what the player last chose for it
//     standing_plan(place)       what's in the ground, which is the same crop until the next sowing
//     plan_to_sow(place)         what that sowing will use: the chosen plan, or else rotation's
//     Game.shown_plan(place)     what the open page shows, which is the chosen one or the one to sow
//
// The standing crop's cut has three weeks, since a date can be moved into the past or after the
// cut:
//
//     cuts_due[place]            the standing plan's date
//     strips[place].cut_done     the week in which it was really cut, once it has been
//     cut_done_or_coming(place)  that week, or else the one in which it's really going to be
import random { Rng }
import ./books { FinishedYear, Year }
import ./calendar { Week, weeks_in_year }
import ./census { Census, Population }
import ./crops { CutWeek, Percent, Plan, last_cut_week }
import ./hunters { Hunter, Pack, keeps_its_seasons }
import ./hunting
import ./pests { Pest }
import ./soil { Soil }
import ./species { Species }
import ./strip { Place, Strip, strip_count }

pub type Plans = [Plan; strip_count]

// What the last owner did: all wheat, and all cut at once.
pub const monoculture: Plans = [Plan.usual(:wheat); strip_count]

pub type Farm {
  pub readonly chosen_plans: Plans,
  pub readonly is_rotating: Bool = false,
  pub readonly strips: [Strip; strip_count],
  pub readonly cuts_due: [CutWeek?; strip_count],
  pub readonly census: Census,
  pub readonly packs: [Pack; 3],
  pub readonly weeks_run: Size = 0,
  // The year that's under way, or the one just finished until the next is sown.
  pub readonly year: Year,
  pub readonly finished_years: List<FinishedYear> = [],
  // The worth of what each pest ate in the last week.
  pub readonly crops_eaten: [Size; 2] = [0, 0],
  rng: Rng,
}
  // If the chosen crop is the one that's in the ground, the two share one date.
  claim every place in 0..strip_count {
    if @chosen_plans[place].crop == @strips[place].crop {
      @cuts_due[place] == @chosen_plans[place].cut
    }
  }
  // Before the first year, no crop waits behind another.
  claim if @weeks_run == 0 {
    every place in 0..strip_count {
      @chosen_plans[place].crop == @strips[place].crop and @strips[place].cut_done is none
    }
  }
  // The first year's soil is the best, whatever was chosen before sowing.
  claim if @weeks_run < 48 {
    every place in 0..strip_count { @strips[place].soil == 100 }
  }
  // The player has been paid once for each of this year's cuts, and for nothing else.
  claim @year.sales == @strips.sum(ground => ground.earned())
  // Every finished year is on record, and its cuts add up to its sales.
  claim @finished_years.size == @weeks_run / 48
  claim every finished in @finished_years {
    finished.accounts.sales == finished.strips.sum(ground => ground.earned())
  }

table first_on_farm(kind: Species) -> Size {
  :grasshopper => 900
  :mouse       => 70
  :lizard      => 80
  :kestrel     => 16
  :secretary   => 8
}

pub fn Farm.new(seed: u32, plans: Plans) -> Farm {
  var census = Census.new(), rng = random.new(seed)
  for kind in Species.all {
    for _ in 0..first_on_farm(kind) { census.of(kind).admit(rng.below(strip_count), 1) }
  }

  var land = Farm {
    chosen_plans: [Plan.usual(:wild); strip_count],
    strips: [Strip.new(:wild); strip_count],
    cuts_due: [none; strip_count],
    census,
    packs: [Pack.new(:lizard), Pack.new(:kestrel), Pack.new(:secretary)],
    year: Year { costs: 0, fewest: hunter_counts(census) },
    rng,
  }

  for place, plan in plans { land.set_plan(place, plan) }
  land
}

fn hunter_counts(census: Census) -> [Size; 3] {
  [census.of(:lizard).total(), census.of(:kestrel).total(), census.of(:secretary).total()]
}

// The week that `run_week` will run.
pub fn Farm.next_week(self) -> Week { @weeks_run % weeks_in_year }

// The week that the farm is shown in, which is the first until one has run.
pub fn Farm.last_week(self) -> Week { max(@weeks_run - 1, 0) % weeks_in_year }

pub fn Farm.is_between_years(self) -> Bool { @next_week() == 0 }

pub fn Farm.years_sown(self) -> Size { @weeks_run.ceil_div(weeks_in_year) }

// The strips as a year left them, or as they stand if it's under way. The first year is 0.
pub fn Farm.strips_in(self, year: Size) -> [Strip; strip_count] {
  require year < @years_sown()
  claim result.sum(ground => ground.earned())
    == if year < @finished_years.size { @finished_years[year].accounts.sales } else { @year.sales }

  if year < @finished_years.size { @finished_years[year].strips } else { @strips }
}

// The crop that's in the ground, and its date.
pub fn Farm.standing_plan(self, place: Place) -> Plan {
  Plan { crop: @strips[place].crop, cut: @cuts_due[place] }
}

// Whether the strip has been cut, or autumn has ended without that.
pub fn Farm.is_harvest_over(self, place: Place) -> Bool {
  @strips[place].cut_done is not none or @last_week() >= last_cut_week
}

// The week in which this year's crop was cut, or will be. It needn't be the date that's planned,
// which can be moved into the past, or moved after the cut.
pub fn Farm.cut_done_or_coming(self, place: Place) -> Week? {
  if @is_harvest_over(place) { return @strips[place].cut_done }
  max(try @cuts_due[place], @next_week())
}

// What the strip will be sown with, if nothing more is changed.
pub fn Farm.plan_to_sow(self, place: Place) -> Plan {
  // The next crop in the order, cut in the week that it's ripe.
  claim result
    == if @is_rotating and @weeks_run > 0 and @chosen_plans[place].crop == @strips[place].crop {
      match @strips[place].crop {
        :barley => Plan { crop: :wheat, cut: 20 }
        :wheat => Plan { crop: :millet, cut: 27 }
        :millet => Plan { crop: :hay, cut: 12 }
        :hay => Plan { crop: :barley, cut: 14 }
        :wild => @chosen_plans[place]
      }
    } else {
      @chosen_plans[place]
    }

  plan = @chosen_plans[place]
  if not @is_rotating or @weeks_run == 0 or plan.crop != @strips[place].crop { return plan }
  Plan.usual(crops.next_in_rotation(plan.crop) else return plan)
}

pub fn Farm.plans_to_sow(self) -> Plans {
  claim every place: Place { result[place] == @plan_to_sow(place) }

  var plans = @chosen_plans
  for place in 0..strip_count { plans[place] = @plan_to_sow(place) }
  plans
}

// The soil that the next crop will be sown in, if nothing more is changed.
pub fn Farm.next_soil(self, place: Place) -> Soil {
  // At sowing, it goes by what really grew and whether that was really cut.
  claim if @weeks_run > 0 and @weeks_run % 48 == 0 {
    grown = @strips[place]
    next = @plan_to_sow(place).crop
    result == soil.after_year(grown.soil, grown.crop, grown.cut_done is not none, next)
  }

  if @weeks_run == 0 { return soil.best }
  ground = @strips[place]
  soil.after_year(
    ground.soil,
    ground.crop,
    @cut_done_or_coming(place) is not none,
    @plan_to_sow(place).crop,
  )
}

// What the next crop's cut would fetch on that soil, with no pests.
pub fn Farm.next_worth(self, place: Place) -> Size {
  soil.scale(@plan_to_sow(place).worth(), @next_soil(place))
}

// Whether this year's harvest is over, and the same grain will be sown again.
pub fn Farm.repeats_grain(self, place: Place) -> Bool {
  @is_harvest_over(place) and soil.is_same_grain(@strips[place].crop, @plan_to_sow(place).crop)
}

// The strip in each week from the next sowing. Grass starts from wherever this year leaves it.
pub fn Farm.forecast(self, place: Place) -> List<Strip> {
  var ground = @strips[place]
  if not @is_between_years() {
    rest_of_year = ground.forecast(@cuts_due[place], @next_week())
    ground = copy rest_of_year[rest_of_year.size - 1]
  }

  plan = @plan_to_sow(place)
  ground.sow(plan.crop, @next_soil(place))
  ground.forecast(plan.cut)
}

// A new date for the standing crop applies at once, unless its harvest is over. A new crop waits
// for the next sowing, and so does its date.
pub fn Farm.set_plan(edit self, place: Place, plan: Plan) {
  // Planning another crop never spoils the one that's growing.
  claim if @weeks_run > 0 and plan.crop != old @strips[place].crop {
    @strips == old @strips and @cuts_due == old @cuts_due
  }

  claim @chosen_plans[place] == plan
    and if plan.crop == @strips[place].crop { @cuts_due[place] == plan.cut }

  // Planning one strip leaves every other as it was planned.
  claim every other: Place {
    if other != place {
      @chosen_plans[other] == old @chosen_plans[other] and @cuts_due[other] == old @cuts_due[other]
    }
  }

  // Planning alone never uproots a crop, makes it ready to cut again or touches the books.
  claim if @weeks_run > 0 { @strips == old @strips }
  claim @year == old @year and @census == old @census
  claim @finished_years == old @finished_years and @is_rotating == old @is_rotating

  @chosen_plans[place] = plan

  // The farm is laid out on grassland, so grass that's chosen before the first year is already up.
  if @weeks_run == 0 { @strips[place] = Strip.new(plan.crop) }
  if plan.crop == @strips[place].crop { @cuts_due[place] = plan.cut }
}

// Nothing comes of this until the next sowing.
pub fn Farm.set_rotation(edit self, is_on: Bool) {
  claim identical(self, Farm { ..old self, is_rotating: is_on })

  @is_rotating = is_on
}

pub fn Farm.run_week(edit self) {
  claim @weeks_run == old @weeks_run + 1 and @is_rotating == old @is_rotating
  claim every place: Place {
    @chosen_plans[place]
      == if (old self).is_between_years() {
        (old self).plan_to_sow(place)
      } else {
        old @chosen_plans[place]
      }
  }

  // A different crop that the player has planned is sown, with its date, and so is a wild strip.
  claim every place: Place {
    chosen = old @chosen_plans[place]
    if (old self).is_between_years()
        and (chosen.crop != old @strips[place].crop or chosen.crop is :wild) {
      @standing_plan(place) == chosen
    }
  }

  // With rotation on, no strip but a wild one has the same crop two years running.
  claim every place: Place {
    if @is_rotating and old @weeks_run > 0 and (old self).is_between_years() {
      @strips[place].crop != old @strips[place].crop or @strips[place].crop is :wild
    }
  }

  claim every place in 0..strip_count { follows_its_plan(old self, self, place) }
  claim @year.costs
    == if (old self).is_between_years() { books.costs_of(@chosen_plans) } else { old @year.costs }

  // The record gains each year as it ends, and is never rewritten.
  claim @finished_years
    == if @is_between_years() {
      old @finished_years + [FinishedYear { accounts: @year, strips: @strips }]
    } else {
      old @finished_years
    }

  // Soil changes only at sowing, and then to what was forecast just before.
  claim every place: Place {
    @strips[place].soil
      == if (old self).is_between_years() {
        (old self).next_soil(place)
      } else {
        old @strips[place].soil
      }
  }

  // Until then, the forecast changes only if the player changes the plan.
  claim every place: Place {
    if not (old self).is_between_years() { @next_soil(place) == (old self).next_soil(place) }
  }

  // A year's fewest of a hunter is the least that it has had, from sowing to the end of this week.
  claim every hunter: Hunter {
    so_far = if (old self).is_between_years() {
      (old @census).of(hunter.species).total()
    } else {
      old @year.fewest[Int(hunter)]
    }

    @year.fewest[Int(hunter)] == min(so_far, @census.of(hunter.species).total())
  }

  claim every hunter: Hunter, place: Place {
    keeps_its_seasons(
      (old @census).of(hunter.species).tallies[place],
      @census.of(hunter.species).tallies[place],
      old @weeks_run % 48,
    )
  }

  claim every Pest.live(_, _, _, _, week) returned _ { week == old @weeks_run % 48 }
  claim before Farm.run_hunters(_, _) { Farm.tend_strips returned _ }

  // Nothing gets around the claims on a hunt or on a hunter's move.
  claim never uses Population.feed_to except [hunting.hunt]
  claim never uses Population.move except [hunting.seek, Pest.live]
  claim never uses hunting.hunt except [Farm.run_hunters]
  claim never uses hunting.seek except [Farm.run_hunters]

  week = @next_week()
  if week == 0 { @sow() }
  @tend_strips()

  // Hunters go first, so they find a new stubble before its pests can flee.
  @run_hunters(week)
  for pest in Pest.all {
    @lose_crops_to(pest)
    pest.live(edit @census.of(pest.species), edit @rng, @strips, week)
  }

  for at, count in hunter_counts(@census) { @year.fewest[at] = min(@year.fewest[at], count) }
  @weeks_run += 1
  if @weeks_run % weeks_in_year == 0 {
    @finished_years.push(FinishedYear { accounts: @year, strips: @strips })
  }
}

// In one week, a strip changes its crop only at sowing, and then to the one that was planned. It's
// cut only if it's still standing, its date has come and winter hasn't, and then it always is.
spec fn follows_its_plan(before: Farm, after: Farm, place: Place) -> Bool {
  week = before.weeks_run % 48
  plan = if week == 0 { before.plan_to_sow(place) } else { before.standing_plan(place) }
  done_before = if week == 0 { none } else { before.strips[place].cut_done }
  is_due = done_before is none and plan.cut is some(due) and due <= week < 36
  after.standing_plan(place) == plan
    and if is_due {
      after.strips[place].cut_done == week
    } else {
      after.strips[place].cut_done == done_before
    }
}

fn Farm.run_hunters(edit self, week: Week) {
  claim every kind: Species, place: Place {
    keeps_its_seasons((old @census).of(kind).tallies[place], @census.of(kind).tallies[place], week)
  }

  // They choose their strips, hunt and shelter in the cover that's really there.
  claim before Pack.live(_, _, _, covers, _) { are_covers_of(covers, old @strips) }
  claim before hunting.seek(_, _, _, covers) { are_covers_of(covers, old @strips) }
  claim before hunting.hunt(_, _, _, place, cover, _) { cover == old @strips[place].cover }

  covers = @covers()
  for edit pack in @packs { pack.live(edit @census, edit @rng, covers, week) }
}

spec fn are_covers_of(covers: [Percent; strip_count], strips: [Strip; strip_count]) -> Bool {
  every place: Place { covers[place] == strips[place].cover }
}

fn Farm.covers(self) -> [Percent; strip_count] {
  var covers: [Percent; strip_count] = [0; strip_count]
  for place, strip in @strips { covers[place] = strip.cover }
  covers
}

fn Farm.sow(edit self) {
  require @is_between_years()
  claim identical(self, Farm {
    ..old self,
    chosen_plans: @chosen_plans,
    strips: @strips,
    cuts_due: @cuts_due,
    year: @year,
  })

  claim @year == Year { costs: books.costs_of(@chosen_plans), fewest: hunter_counts(@census) }
  claim every place: Place {
    plan = (old self).plan_to_sow(place)
    @chosen_plans[place] == plan
      and @cuts_due[place] == plan.cut
      and @strips[place] == (old @strips[place]).sown(plan.crop, (old self).next_soil(place))
  }

  soils = List.filled_by(strip_count, place => @next_soil(place))
  @chosen_plans = @plans_to_sow()
  for place, plan in @chosen_plans {
    @strips[place].sow(plan.crop, soils[place])
    @cuts_due[place] = plan.cut
  }

  @year = Year { costs: books.costs_of(@chosen_plans), fewest: hunter_counts(@census) }
}

fn Farm.tend_strips(edit self) {
  claim every place: Place {
    before = (old @strips)[place]
    is_due = before.cut_done is none and @cuts_due[place] is some(due) and due <= @next_week() < 36
    @strips[place].crop == before.crop
      and @strips[place].soil == before.soil
      and if is_due {
        @strips[place].cut_done == @next_week()
      } else {
        @strips[place].cut_done == before.cut_done
      }
  }

  week = @next_week()
  for place, due in @cuts_due {
    @strips[place].grow(week)
    if @strips[place].cut_if_due(due, week) is some(harvest) {
      @year.sales += harvest.sale
      @year.lost_to_pests += harvest.lost
    }
  }
}

fn Farm.lose_crops_to(edit self, pest: Pest) {
  claim every place: Place {
    @strips[place].crop == old @strips[place].crop
      and @strips[place].soil == old @strips[place].soil
      and @strips[place].cut_done == old @strips[place].cut_done
  }

  var worth = 0
  for place in 0..strip_count {
    worth += @strips[place].be_eaten(pest.bites(@census.of(pest.species).count(place)))
  }

  @crops_eaten[Int(pest)] = worth
}

// A sowing with rotation on leaves the whole farm just as one does with it off, if the player has
// chosen the same crops and dates.
pub fn rotation_sows_as_by_hand(land: Farm) -> ProofOnly<Bool> {
  require land.is_between_years() and land.weeks_run > 0
  claim result

  var by_key = copy land, by_hand = copy land
  by_key.set_rotation(true)
  by_hand.set_rotation(false)
  plans = by_key.plans_to_sow()
  for place, plan in plans {
    invariant identical(by_hand, Farm {
      ..land,
      is_rotating: false,
      chosen_plans: by_hand.chosen_plans,
      cuts_due: by_hand.cuts_due,
    })

    invariant every done in 0..place { by_hand.chosen_plans[done] == plans[done] }

    by_hand.set_plan(place, plan)
  }

  prove every place: Place { by_hand.plan_to_sow(place) == by_key.plan_to_sow(place) }
  by_key.sow()
  by_hand.sow()
  by_hand.set_rotation(true)
  proof_only(identical(by_key, by_hand))
}

pub proof fn an_all_wild_year_is_never_good(land: Farm) {
  require every ground in land.strips { ground.crop is :wild }
  claim not land.year.is_good()
}
