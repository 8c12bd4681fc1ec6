// A game in progress: the farm, and what the player is doing with it. This module knows nothing
// about the screen.
import ./census { Census }
import ./crops { Crop, Plan }
import ./farm { Farm }
import ./history { History }
import ./strip { Place, strip_count }

pub table Speed | week_lasts: Duration | symbol: Str {
  slow          | 800ms                | "▶"
  steady        | 300ms                | "▶▶"
  fast          | 60ms                 | "▶▶▶"
}

pub table Page | title: Str {
  field        | "Field"
  plan         | "Plan"
  graphs       | "Graphs"
  ledger       | "Ledger"
  years        | "Years"
}

pub data Game {
  seed: u32,
  farm: Farm,
  history: History,
  // The animals as they were before the last week, and before the year that it was in.
  week_start: Census,
  year_start: Census,
  page: Page = :field,
  selected: Place = 0,
  is_running: Bool = false,
  speed: Speed = :steady,
}

pub fn Game.new(seed: u32) -> Game {
  land = Farm.new(seed, farm.monoculture)
  Game {
    seed,
    farm: land,
    history: History.new(land),
    week_start: land.census,
    year_start: land.census,
  }
}

pub fn Game.turn_page(edit self, step: Int) {
  @page = Page.all[(Int(@page) + step).floor_mod(Page.all.size)]
}

// Moves the selection east or west, and round from one edge of the farm to the other.
pub fn Game.select_next(edit self, step: Int) {
  @selected = (@selected + step).floor_mod(strip_count)
}

pub fn Game.selected_plan(self) -> Plan { @farm.plans[@selected] }

// Choosing the crop that's already planned keeps its date.
pub fn Game.choose_crop(edit self, crop: Crop) {
  if crop != @selected_plan().crop { @farm.set_plan(@selected, Plan.usual(crop)) }
}

pub fn Game.cut_later(edit self) { @farm.set_plan(@selected, @selected_plan().later()) }

pub fn Game.cut_earlier(edit self) { @farm.set_plan(@selected, @selected_plan().earlier()) }

pub fn Game.change_speed(edit self, step: Int) {
  @speed = Speed.all.get(Int(@speed) + step) else @speed
}

// The game pauses at the end of each year, which is the last chance to change what's sown.
pub fn Game.run_week(edit self) {
  @week_start = @farm.census
  if @farm.is_between_years() { @year_start = @farm.census }

  @farm.run_week()
  @history.record(@week_start, @farm)
  if @farm.is_between_years() { @is_running = false }
}
