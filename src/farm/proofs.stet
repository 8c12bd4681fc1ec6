// The claims that aren't about a single call. Nothing calls these functions.
part of farm

// A sowing with rotation on leaves the whole farm just as one does with it off, if the player has
// chosen the same crops and dates. A claim can't call a method that edits, so this makes the calls
// in its body, and claims that their comparison is always true.
pub fn rotation_sows_as_by_hand(land: Farm) -> ProofOnly<Bool> {
  require land.is_between_years() and land.weeks_run > 0
  claim result

  var by_key = copy land, by_hand = copy land
  by_key.set_rotation(true)
  by_hand.set_rotation(false)
  plans = by_key.plans_to_sow()
  for place, plan in plans {
    invariant identical(by_hand, Farm {
      ..land,
      is_rotating: false,
      chosen_plans: by_hand.chosen_plans,
      cuts_due: by_hand.cuts_due,
    })

    invariant every done in 0..place { by_hand.chosen_plans[done] == plans[done] }

    by_hand.set_plan(place, plan)
  }

  prove every place: Place { by_hand.plan_to_sow(place) == by_key.plan_to_sow(place) }
  by_key.sow()
  by_hand.sow()
  by_hand.set_rotation(true)
  proof_only(identical(by_key, by_hand))
}

pub proof fn an_all_wild_year_is_never_good(land: Farm) {
  require every ground in land.strips { ground.crop is :wild }
  claim not land.year.is_good()
}
