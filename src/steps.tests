// Games in which the player keeps changing the first strip's plan. The other strips start as wheat,
// and are left to the rotation.
import ./calendar { Week }
import ./crops { Crop, CutWeek, Plan }
import ./game { Game }

pub type Step = choose(Crop) | set_date(CutWeek?) | run_weeks(Week) | finish_year | toggle_rotation

pub type Steps = List<Step> where it.size <= 8

// Shows the game to `check` before the first step, and after each one.
pub fn for_each_step(first: Plan, steps: Steps, check: fn(Game)) {
  var current = Game.new(1)
  current.farm.set_plan(0, first)
  current.farm.set_rotation(each(false, true))
  check(current)
  for step in steps {
    match step {
      :choose(crop) => current.choose_crop(crop)
      :set_date(cut) => current.farm.set_plan(0, Plan { ..current.farm.chosen_plans[0], cut })
      :run_weeks(weeks) => for _ in 0..weeks { current.run_week() }
      :finish_year => while not current.farm.is_between_years() { current.run_week() }
      :toggle_rotation => current.toggle_rotation()
    }

    check(current)
  }
}
