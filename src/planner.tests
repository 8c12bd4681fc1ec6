import ./crops { Plan }
import ./farm { Plans, monoculture }
import ./patchworks { forecast, hint, staggered }
import ./player { Player, down, left, screen_after, shift_tab, up, weeks, years }
import ./screens { crop_and_date, row_of, soil_and_worth }
import ./steps { Steps, for_each_step }

fn drawn(plans: Plans) -> List<Text> { page_of(Game.new(1, plans)) }

fn page_of(current: Game) -> List<Text> {
  var frame = Frame.new((80, 21))
  draw(edit frame, Game { ..current, page: :plan })
  frame.text().lines().map(line => "{line}")
}

test "a monoculture has one feast, and no cover for most of the year" {
  lines = drawn(monoculture)
  expect lines[12].count("■") == 2 and lines[13].count("×") > 36
  expect lines[12].ends_with("Total      $10,000") and lines[13].ends_with("Costs       $4,800")
}

test "a staggered patchwork has many feasts, and cover all year" {
  lines = drawn(staggered)
  expect lines[12].count("■") == 12 and lines[13].count("■") == weeks_in_year
}

test "the page gives hay's seed, and counts it in the costs" {
  lines = drawn(hint)
  expect lines[19].starts_with(" 4  Hay     Sum 1    $350   $75")
  expect lines[13].ends_with("Costs       $4,550")
}

test "each cut is marked in its own week" (plans: Plans) {
  lines = drawn(plans)
  for place, plan in plans {
    expect lines[2 + place].char_list().find('▲') == plan.cut.map(week => first_column + week)
  }
}

test "the calendar shows cover only in the weeks when some strip has 50%" (plans: Plans) {
  marks = drawn(plans)[13].char_list()[first_column..]
  forecasts = plans.map(plan => forecast(plan))
  for week in 0..weeks_in_year {
    expect (marks[week] == '■') == forecasts.any(year => year[week].cover >= 50)
  }
}

test "a new wild strip gives no cover in its first spring, and nor does one that was mown late" {
  screen = screen_after(each("{years(1)}5\t", "5{down}{years(1)}\t"))
  expect row_of(screen, "Cover")[1].starts_with("×××××××")
}

test "the calendar names its year, and says when a date also moves this year's cut" {
  for (weeks_run, year) in [(0, "1"), (1, "2"), (48, "2"), (49, "3")] {
    expect screen_after(weeks(weeks_run) + "\t").lines()[2].starts_with("Year {year} ")
  }

  expect screen_after("5{weeks(35)}\t{left}").contains("Its cut next week")
}

test "a mark is over the present week, once one has run" {
  expect not screen_after("\t").contains("▼")
  for (weeks_run, under) in [(1, "│Spring"), (13, "│Summer"), (48, "   Cut ")] {
    screen = screen_after("\t{weeks(weeks_run)}")
    column = screen.lines()[1].char_list().find('▼') else panic("no mark in\n{screen}")
    expect screen.lines()[2].char_list()[column..][..7] == under.char_list()
    expect column == first_column + weeks_run - 1
  }
}

fn check_against_next_year(current: Game) {
  lines = page_of(current)
  heights = lines[2].char_list()[first_column..]
  marks = lines[13].char_list()[first_column..]

  var land = copy current.farm
  while not land.is_between_years() { land.run_week() }
  for week in 0..weeks_in_year {
    land.run_week()
    ground = land.strips[0]
    expect (marks[week] == '■') == land.strips.any(other => other.cover >= 50)
    expect "{heights[week]}"
      == if ground.cut_done == week { "▲" } else { bars[(ground.cover * 7).ceil_div(100)] }
  }
}

test "whatever the player has done, the calendar has the cover of the year that's sown next" (
  first: Plan,
  steps: Steps,
) {
  for_each_step(first, steps, current => {
    for crop in Crop.all {
      var replanned = copy current
      replanned.choose_crop(crop)
      check_against_next_year(replanned)
    }
  })
}

fn total_on(screen: Str) -> Text { row_of(screen, "Feasts").last() else panic("an empty row") }

test "the soil and the worth are the next sowing's, and follow each key" {
  var player = Player.new()
  unsown = player.press("\t")
  sown = player.press(".")
  for place in 0..strip_count {
    expect soil_and_worth(unsown, place) == "100% $1,000"
    expect soil_and_worth(sown, place) == "80% $800"
  }

  expect total_on(unsown) == "$10,000" and total_on(sown) == "$8,000"

  barley = player.press("1")
  expect soil_and_worth(barley) == "90% $832" and total_on(barley) == "$8,032"
  expect soil_and_worth(player.press("4")) == "90% $315"
  expect player.game.farm.strips[0].soil == 100
}

test "a cut that's still going to be made counts against next year's soil" {
  uncut = up.repeat(16) + weeks(35)
  expect soil_and_worth(screen_after("{uncut}\t")) == "90% $0"

  screen = screen_after("{uncut}{down}\t")
  expect soil_and_worth(screen) == "80% $560"
  expect screen.contains("Its cut next week is worth up to $700.")
}

test "a date that comes too late for this year doesn't count against the soil" {
  screen = screen_after("{up.repeat(16)}{weeks(36)}{down}\t")
  expect soil_and_worth(screen) == "90% $630"
  expect screen.contains("Next year it is worth up to $630.")
}

test "the notes say that hay and wild rest the land, and that no grain does" {
  notes = drawn(monoculture)[16..]
  expect notes.map(line => line.contains("rests the land")) == [false, false, false, true, true]
  expect notes[3].ends_with(advice(:hay)) and notes[4].ends_with(advice(:wild))
}

test "whatever the player has done, the soil, the worth and the total come true" (
  first: Plan,
  steps: Steps,
) {
  for_each_step(first, steps, current => {
    for crop in Crop.all {
      var replanned = copy current
      replanned.choose_crop(crop)
      page = page_of(replanned).join("\n")

      var land = copy replanned.farm
      while not land.is_between_years() { land.run_week() }
      for _ in 0..weeks_in_year { land.run_week() }
      for place, ground in land.strips {
        worth = ground.cut_done.map(week => ground.crop.worth_in(week) * ground.soil / 100) else 0
        expect soil_and_worth(page, place) == "{ground.soil}% {money(worth)}"
        expect crop_and_date(page, :plan, place).starts_with("{ground.crop.title} ")
      }

      expect total_on(page) == money(land.year.sales + land.year.lost_to_pests)
      expect row_of(page, "Cover").last() == money(land.year.costs)
    }
  })
}

test "with rotation on, the calendar has the next crop, and the line has the standing one's date" {
  var player = Player.new()
  expect crop_and_date(player.press("o\t"), :plan) == "Wheat Sum 9"

  // The standing crop's date is moved on the Field page.
  screen = player.press(".{shift_tab}{up}\t")
  expect crop_and_date(screen, :plan) == "Millet Aut 4" and soil_and_worth(screen) == "90% $967"
  expect screen.contains("Strip 1: millet from the next sowing. Until then wheat, cut Sum 10.")

  // Hay's seed costs less than millet's.
  expect row_of(player.press(weeks(48)), "Cover").last() == "$4,550"
  expect row_of(player.press("o"), "Cover").last() == "$4,800"
}
