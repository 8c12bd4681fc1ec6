// A game in progress: the farm, and what the player is doing with it. This module knows nothing
// about the screen.
import ./books
import ./census { Census }
import ./crops { Crop, Direction, Plan }
import ./farm { Farm, Plans }
import ./history { History }
import ./strip { Place, strip_count }

pub table Speed | week_lasts: Duration | symbol: Str {
  slow          | 800ms                | "▶"
  steady        | 300ms                | "▶▶"
  fast          | 60ms                 | "▶▶▶"
}

pub table Page | title: Str {
  field        | "Field"
  plan         | "Plan"
  graphs       | "Graphs"
  ledger       | "Ledger"
  years        | "Years"
  soil         | "Soil"
}

pub type Dialog = help | restart | won | quit

pub data Game {
  seed: u32,
  farm: Farm,
  history: History,
  // The animals as they were before the last week, and before the year that it was in.
  week_start: Census,
  year_start: Census,
  page: Page = :field,
  dialog: Dialog? = none,
  selected: Place = 0,
  is_running: Bool = false,
  speed: Speed = :steady,
}

pub fn Game.new(seed: u32, plans: Plans = farm.monoculture) -> Game {
  land = Farm.new(seed, plans)
  Game {
    seed,
    farm: land,
    history: History.new(land),
    week_start: land.census,
    year_start: land.census,
  }
}

// The seed, the plan and the rotation are kept, so that the player can see what one change does.
pub fn Game.restart(edit self) {
  claim @farm.years_sown() == 0 and every place: Place { @farm.strips[place].soil == 100 }
  claim @farm.is_rotating == old @farm.is_rotating

  is_rotating = @farm.is_rotating
  self = Game {
    ..Game.new(@seed, @farm.chosen_plans),
    page: @page,
    selected: @selected,
    speed: @speed,
  }

  @farm.set_rotation(is_rotating)
}

pub fn Game.turn_page(edit self, step: Int) {
  @page = Page.all[(Int(@page) + step).floor_mod(Page.all.size)]
}

// Moves the selection east or west, and round from one edge of the farm to the other.
pub fn Game.select_next(edit self, step: Int) {
  @selected = (@selected + step).floor_mod(strip_count)
}

// The crop and date that this page has for a strip. Every page draws this plan, and the arrows move
// its date. Plan and Soil show the next sowing all year. Elsewhere rotation's crop waits until the
// harvest is over, so that the standing one's date can still be moved.
pub fn Game.shown_plan(self, place: Place) -> Plan {
  if @page is :plan | :soil or @farm.is_harvest_over(place) { return @farm.plan_to_sow(place) }
  @farm.chosen_plans[place]
}

// Choosing the crop that's already planned keeps its date, and so does going back to the one that's
// in the ground.
pub fn Game.choose_crop(edit self, crop: Crop) {
  claim @farm.chosen_plans[@selected].crop == crop

  // Once the farm is sown, no choice of crop changes what's standing, or when it's cut.
  claim if old @farm.weeks_run > 0 {
    @farm.strips == old @farm.strips and @farm.cuts_due == old @farm.cuts_due
  }

  if crop == @farm.chosen_plans[@selected].crop { return }
  standing = @farm.standing_plan(@selected)
  @farm.set_plan(@selected, if crop == standing.crop { standing } else { Plan.usual(crop) })
}

// If the crop that's shown is the one that rotation will sow, moving its date also chooses it.
pub fn Game.move_cut(edit self, direction: Direction) {
  claim @shown_plan(@selected) == (old self).shown_plan(@selected).moved(direction)
  claim moves_no_unseen_date(old self, self)

  @farm.set_plan(@selected, @shown_plan(@selected).moved(direction))
}

// The selected strip's plan is what the page now shows, and no other strip's has changed. A
// standing crop's date can change only on that strip, and only if it's the crop that was shown.
spec fn moves_no_unseen_date(before: Game, after: Game) -> Bool {
  every place: Place {
    is_selected = place == before.selected
    after.farm.chosen_plans[place]
        == (if is_selected { after.shown_plan(place) } else { before.farm.chosen_plans[place] })
      and if not is_selected or before.shown_plan(place).crop != before.farm.strips[place].crop {
        after.farm.cuts_due[place] == before.farm.cuts_due[place]
      }
  }
}

pub fn Game.toggle_rotation(edit self) {
  claim @farm.is_rotating != old @farm.is_rotating

  @farm.set_rotation(not @farm.is_rotating)
}

pub fn Game.change_speed(edit self, step: Int) {
  @speed = Speed.all.get(Int(@speed) + step) else @speed
}

// The game pauses at the end of each year, which is the last chance to change what's sown.
pub fn Game.run_week(edit self) {
  @week_start = @farm.census
  if @farm.is_between_years() { @year_start = @farm.census }

  @farm.run_week()
  @history.record(@week_start, @farm)
  if not @farm.is_between_years() { return }

  @is_running = false
  if books.year_of_win(@farm.finished_years) == @farm.finished_years.size { @dialog = :won }
}
