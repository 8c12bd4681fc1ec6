// What the player has planned, and what will be sown as a result.
part of farm

// The crop that's in the ground, and its date.
pub fn Farm.standing_plan(self, place: Place) -> Plan {
  Plan { crop: @strips[place].crop, cut: @cuts_due[place] }
}

// What the strip will be sown with, if nothing more is changed.
pub fn Farm.plan_to_sow(self, place: Place) -> Plan {
  // The next crop in the order, cut in the week that it's ripe. They're written out here, so that a
  // slip in the tables of crops.stet shows.
  claim result
    == if @is_rotating and @weeks_run > 0 and @chosen_plans[place].crop == @strips[place].crop {
      match @strips[place].crop {
        :barley => Plan { crop: :wheat, cut: 20 }
        :wheat => Plan { crop: :millet, cut: 27 }
        :millet => Plan { crop: :hay, cut: 12 }
        :hay => Plan { crop: :barley, cut: 14 }
        :wild => @chosen_plans[place]
      }
    } else {
      @chosen_plans[place]
    }

  plan = @chosen_plans[place]
  if not @is_rotating or @weeks_run == 0 or plan.crop != @strips[place].crop { return plan }
  Plan.usual(crops.next_in_rotation(plan.crop) else return plan)
}

pub fn Farm.plans_to_sow(self) -> Plans {
  claim every place: Place { result[place] == @plan_to_sow(place) }

  var plans = @chosen_plans
  for place in 0..strip_count { plans[place] = @plan_to_sow(place) }
  plans
}

// A new date for the standing crop applies at once, unless its harvest is over. A new crop waits
// for the next sowing, and so does its date.
pub fn Farm.set_plan(edit self, place: Place, plan: Plan) {
  // Planning another crop never spoils the one that's growing.
  claim if @weeks_run > 0 and plan.crop != old @strips[place].crop {
    @strips == old @strips and @cuts_due == old @cuts_due
  }

  claim @chosen_plans[place] == plan
    and if plan.crop == @strips[place].crop { @cuts_due[place] == plan.cut }

  // Planning one strip leaves every other as it was planned.
  claim every other: Place {
    if other != place {
      @chosen_plans[other] == old @chosen_plans[other] and @cuts_due[other] == old @cuts_due[other]
    }
  }

  // Planning alone never uproots a crop, makes it ready to cut again or touches the books.
  claim if @weeks_run > 0 { @strips == old @strips }
  claim @year == old @year and @census == old @census
  claim @finished_years == old @finished_years and @is_rotating == old @is_rotating

  @chosen_plans[place] = plan

  // The farm is laid out on grassland, so grass that's chosen before the first year is already up.
  if @weeks_run == 0 { @strips[place] = Strip.new(plan.crop) }
  if plan.crop == @strips[place].crop { @cuts_due[place] = plan.cut }
}

// Nothing comes of this until the next sowing.
pub fn Farm.set_rotation(edit self, is_on: Bool) {
  claim identical(self, Farm { ..old self, is_rotating: is_on })

  @is_rotating = is_on
}
