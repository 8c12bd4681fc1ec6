// Games that follow "If you're stuck" in README.md, as it's worded there.
import random
import ./books { year_of_win }
import ./crops { Crop, CutWeek, Plan }
import ./game { Game }
import ./player { Player, right }
import ./strip { strip_count }

const readme: Str = embed "../README.md"

fn advice() -> Str {
  (_, some(rest)) = readme.cut_text("If you're stuck") else panic("README.md has no hint")
  rest.cut_text("\n\n").0
}

// The list of crops, which ends at "from left to right".
fn advised_crops() -> List<Crop> {
  advice()
    .cut_text("from left to right").0
    .words()
    .filter_map(word => Crop.from_name(word.trim_suffix(",")))
}

// How many years all wild a game that's under way is told to have first.
fn advised_wild_years() -> Size {
  if advice().contains("two years all wild") { 2 } else { 0 }
}

// Each year ends with Enter, in case it has won the game.
fn years(count: Size) -> Text { "{".".repeat(48)}\r".repeat(count) }

test "a player who is stuck after year 1 wins by the hint" {
  var player = Player.new()
  _ = player.press(years(1))
  if advised_wild_years() > 0 {
    _ = player.press("5{right}".repeat(10) + years(advised_wild_years()))
  }

  for crop in advised_crops() { _ = player.press("{Int(crop) + 1}{right}") }
  _ = player.press("o{years(20)}")
  expect year_of_win(player.game.farm.finished_years) == 9
}

// Chooses these crops, and moves their dates only if the hint says to.
fn plan(edit current: Game, crops: [Crop]) {
  for place, crop in crops {
    current.selected = place
    current.choose_crop(crop)
    if advice().contains("never") { current.farm.set_plan(place, Plan.usual(crop)) }
  }
}

// Runs to the end of any year that's under way, and then this many more.
fn run_years(edit current: Game, count: Size) {
  end = 48 * (current.farm.years_sown() + count)
  while current.farm.weeks_run < end { current.run_week() }
}

fn wins_by_the_steps(take current: Game, within_years: Size) -> Bool {
  plan(edit current, advised_crops())
  if not (current.farm.is_rotating and advice().contains("unless it's on")) {
    current.toggle_rotation()
  }

  run_years(edit current, within_years)
  year_of_win(current.farm.finished_years) is not none
}

// Up to six years, in which any strip may be given any crop and date, and rotation goes on and off.
fn played_at_random(seed: Int) -> Game {
  var current = Game.new(u32(seed)), rng = random.new(u32(seed))
  for _ in 0..=rng.below(6 * 48) {
    if rng.below(4) == 0 {
      chosen = Plan { crop: Crop.all[rng.below(5)], cut: CutWeek.of(8 + rng.below(32)) }
      current.farm.set_plan(rng.below(strip_count), chosen)
    }

    if rng.below(24) == 0 { current.toggle_rotation() }
    current.run_week()
  }

  current
}

fn wins_in_100(wins: fn(Int) -> Bool) -> Size {
  List.filled_by(100, seed => wins(seed)).count(has_won => has_won)
}

test "the hint wins 90 new games in 100 within seven years" {
  expect wins_in_100(seed => wins_by_the_steps(Game.new(u32(seed)), 7)) >= 90
}

test "it wins as many after starting again, whatever plan that keeps" {
  won = wins_in_100(seed => {
    var current = played_at_random(seed)
    current.restart()
    wins_by_the_steps(current, 7)
  })

  expect won >= 90
}

test "whatever has been played, it wins 90 games in 100 within 13 years of the wild ones" {
  won = wins_in_100(seed => {
    var current = played_at_random(seed)
    if advised_wild_years() > 0 {
      plan(edit current, [Crop.wild; strip_count])
      run_years(edit current, advised_wild_years())
    }

    wins_by_the_steps(current, 13)
  })

  expect won >= 90
}
