// What `run_week` promises, with a function for each rule. Each compares the farm before a week
// with the farm after it. Their numbers are written out, so that a slip in a constant shows.
part of farm

// In one week, a strip changes its crop only at sowing, and then to the one that was planned. It's
// cut only if it's still standing, its date has come and winter hasn't, and then it always is.
spec fn follows_its_plan(before: Farm, after: Farm, place: Place) -> Bool {
  week = before.weeks_run % 48
  plan = if week == 0 { before.plan_to_sow(place) } else { before.standing_plan(place) }
  done_before = if week == 0 { none } else { before.strips[place].cut_done }
  is_due = done_before is none and plan.cut is some(due) and due <= week < 36
  after.standing_plan(place) == plan
    and if is_due {
      after.strips[place].cut_done == week
    } else {
      after.strips[place].cut_done == done_before
    }
}

spec fn rotates_as_promised(before: Farm, after: Farm, place: Place) -> Bool {
  chosen = before.chosen_plans[place]
  if not before.is_between_years() { return after.chosen_plans[place] == chosen }

  grown = before.strips[place].crop
  sown = after.standing_plan(place)

  // What's sown becomes the strip's chosen plan.
  after.chosen_plans[place] == before.plan_to_sow(place)
    // A different crop that the player has chosen is sown, with its date, and so is a wild strip.
    and (if chosen.crop != grown or chosen.crop is :wild { sown == chosen })
    // With rotation on, no strip but a wild one has the same crop two years running.
    and (if after.is_rotating and before.weeks_run > 0 { sown.crop != grown or sown.crop is :wild })
}

// Soil changes only at sowing, and then to what was forecast just before. Until then, running a
// week never changes that forecast.
spec fn has_the_forecast_soil(before: Farm, after: Farm, place: Place) -> Bool {
  if before.is_between_years() { return after.strips[place].soil == before.next_soil(place) }
  after.strips[place].soil == before.strips[place].soil
    and after.next_soil(place) == before.next_soil(place)
}

spec fn pays_costs_only_at_sowing(before: Farm, after: Farm) -> Bool {
  after.year.costs
    == if before.is_between_years() {
      books.costs_of(after.chosen_plans)
    } else {
      before.year.costs
    }
}

// A year's fewest of a hunter is the least that it has had, from sowing to the end of this week.
spec fn has_its_fewest(before: Farm, after: Farm, hunter: Hunter) -> Bool {
  after.year.fewest[Int(hunter)]
    == min(fewest_so_far(before, hunter), after.census.of(hunter.species).total())
}

spec fn fewest_so_far(before: Farm, hunter: Hunter) -> Int {
  if before.is_between_years() { return before.census.of(hunter.species).total() }
  before.year.fewest[Int(hunter)]
}

// The record gains each year as it ends, and is never rewritten.
spec fn records_only_a_finished_year(before: Farm, after: Farm) -> Bool {
  if not after.is_between_years() { return after.finished_years == before.finished_years }
  after.finished_years
    == before.finished_years + [FinishedYear { accounts: after.year, strips: after.strips }]
}

spec fn hunter_keeps_its_seasons(before: Farm, after: Farm, hunter: Hunter, place: Place) -> Bool {
  keeps_its_seasons(
    before.census.of(hunter.species).tallies[place],
    after.census.of(hunter.species).tallies[place],
    before.weeks_run % 48,
  )
}
