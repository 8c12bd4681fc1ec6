// Runs one week: any sowing, the plants, the hunters and then the pests.
part of farm

// The rules that these claims name are spelled out in week_rules.stet.
pub fn Farm.run_week(edit self) {
  claim @weeks_run == old @weeks_run + 1

  // Crops, dates and soil.
  claim @is_rotating == old @is_rotating
  claim every place: Place { follows_its_plan(old self, self, place) }
  claim every place: Place { rotates_as_promised(old self, self, place) }
  claim every place: Place { has_the_forecast_soil(old self, self, place) }

  // The books.
  claim pays_costs_only_at_sowing(old self, self)
  claim every hunter: Hunter { has_its_fewest(old self, self, hunter) }
  claim records_only_a_finished_year(old self, self)

  // The animals live by this week's season, and the hunters find this week's cuts made.
  claim every hunter: Hunter, place: Place {
    hunter_keeps_its_seasons(old self, self, hunter, place)
  }

  claim every Pest.live(_, _, _, _, week) returned _ { week == old @weeks_run % 48 }
  claim before Farm.run_hunters(_, _) { Farm.tend_strips returned _ }

  // Nothing gets around the claims on a hunt or on a hunter's move.
  claim never uses Population.feed_to except [hunting.hunt]
  claim never uses Population.move except [hunting.seek, Pest.live]
  claim never uses hunting.hunt except [Farm.run_hunters]
  claim never uses hunting.seek except [Farm.run_hunters]

  week = @next_week()
  if week == 0 { @sow() }
  @tend_strips()

  // Hunters go first, so they find a new stubble before its pests can flee.
  @run_hunters(week)
  for pest in Pest.all {
    @lose_crops_to(pest)
    pest.live(edit @census.of(pest.species), edit @rng, @strips, week)
  }

  @year.note_fewest(hunter_counts(@census))

  // The farm's claims don't hold between the last week of a year and its record, so no method can
  // be called here, not even `is_between_years`.
  @weeks_run += 1
  if @weeks_run % weeks_in_year == 0 {
    @finished_years.push(FinishedYear { accounts: @year, strips: @strips })
  }
}

fn Farm.sow(edit self) {
  require @is_between_years()
  claim identical(self, Farm {
    ..old self,
    chosen_plans: @chosen_plans,
    strips: @strips,
    cuts_due: @cuts_due,
    year: @year,
  })

  claim @year == Year { costs: books.costs_of(@chosen_plans), fewest: hunter_counts(@census) }

  // This follows from the two above, but the proof of `run_week` takes a long search to see that.
  claim every hunter: Hunter {
    @year.fewest[Int(hunter)] == (old @census).of(hunter.species).total()
  }

  claim every place: Place {
    plan = (old self).plan_to_sow(place)
    @chosen_plans[place] == plan
      and @cuts_due[place] == plan.cut
      and @strips[place] == (old @strips[place]).sown(plan.crop, (old self).next_soil(place))
  }

  // The soil goes by last year's crops and plans, so it's worked out before those are replaced.
  soils = List.filled_by(strip_count, place => @next_soil(place))
  @chosen_plans = @plans_to_sow()
  for place, plan in @chosen_plans {
    @strips[place].sow(plan.crop, soils[place])
    @cuts_due[place] = plan.cut
  }

  @year = Year { costs: books.costs_of(@chosen_plans), fewest: hunter_counts(@census) }
}

fn Farm.tend_strips(edit self) {
  claim @year.fewest == old @year.fewest
  claim every place: Place {
    before = (old @strips)[place]
    is_due = before.cut_done is none and @cuts_due[place] is some(due) and due <= @next_week() < 36
    @strips[place].crop == before.crop
      and @strips[place].soil == before.soil
      and if is_due {
        @strips[place].cut_done == @next_week()
      } else {
        @strips[place].cut_done == before.cut_done
      }
  }

  week = @next_week()
  for place, due in @cuts_due {
    @strips[place].grow(week)
    if @strips[place].cut_if_due(due, week) is some(harvest) {
      @year.sales += harvest.sale
      @year.lost_to_pests += harvest.lost
    }
  }
}

fn Farm.run_hunters(edit self, week: Week) {
  claim every kind: Species, place: Place {
    keeps_its_seasons((old @census).of(kind).tallies[place], @census.of(kind).tallies[place], week)
  }

  // They choose their strips, hunt and shelter in the cover that's really there.
  claim before Pack.live(_, _, _, covers, _) { are_covers_of(covers, old @strips) }
  claim before hunting.seek(_, _, _, covers) { are_covers_of(covers, old @strips) }
  claim before hunting.hunt(_, _, _, place, cover, _) { cover == old @strips[place].cover }

  covers = @covers()
  for edit pack in @packs { pack.live(edit @census, edit @rng, covers, week) }
}

spec fn are_covers_of(covers: [Percent; strip_count], strips: [Strip; strip_count]) -> Bool {
  every place: Place { covers[place] == strips[place].cover }
}

fn Farm.covers(self) -> [Percent; strip_count] {
  var covers: [Percent; strip_count] = [0; strip_count]
  for place, strip in @strips { covers[place] = strip.cover }
  covers
}

fn Farm.lose_crops_to(edit self, pest: Pest) {
  claim every place: Place {
    @strips[place].crop == old @strips[place].crop
      and @strips[place].soil == old @strips[place].soil
      and @strips[place].cut_done == old @strips[place].cut_done
  }

  var worth = 0
  for place in 0..strip_count {
    worth += @strips[place].be_eaten(pest.bites(@census.of(pest.species).count(place)))
  }

  @crops_eaten[Int(pest)] = worth
}
