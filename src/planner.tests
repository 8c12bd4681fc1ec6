import ./crops { Plan }
import ./farm { Plans, monoculture }
import ./patchworks { forecast, staggered }
import ./player { down, left, row_of, screen_after }
import ./steps { Steps, for_each_step }

fn drawn(plans: Plans) -> List<Text> { page_of(Game.new(1, plans)) }

fn page_of(current: Game) -> List<Text> {
  var frame = Frame.new((80, 21))
  draw(edit frame, current)
  frame.text().lines().map(line => "{line}")
}

test "a monoculture has one feast, and no cover for most of the year" {
  lines = drawn(monoculture)
  expect lines[12].count("■") == 2 and lines[13].count("×") > 36
  expect lines[12].ends_with("Total $10,000") and lines[13].ends_with("Costs  $4,800")
}

test "a staggered patchwork has many feasts, and cover all year" {
  lines = drawn(staggered)
  expect lines[12].count("■") == 12 and lines[13].count("■") == weeks_in_year
}

test "each cut is marked in its own week" (plans: Plans) {
  lines = drawn(plans)
  for place, plan in plans {
    expect lines[2 + place].char_list().find('▲') == plan.cut.map(week => first_column + week)
  }
}

test "the calendar shows cover only in the weeks when some strip has 50%" (plans: Plans) {
  marks = drawn(plans)[13].char_list()[first_column..]
  years = plans.map(plan => forecast(plan))
  for week in 0..weeks_in_year {
    expect (marks[week] == '■') == years.any(year => year[week].cover >= 50)
  }
}

test "a new wild strip gives no cover in its first spring, and nor does one that was mown late" {
  year = ".".repeat(weeks_in_year)
  screen = screen_after(each("{year}5\t", "5{down}{year}\t"))
  expect row_of(screen, "Cover")[1].starts_with("×××××××")
}

test "the calendar names its year, and says when a date also moves this year's cut" {
  for (weeks, year) in [(0, "1"), (1, "2"), (48, "2"), (49, "3")] {
    expect screen_after(".".repeat(weeks) + "\t").lines()[2].starts_with("Year {year} ")
  }

  expect screen_after("5{".".repeat(35)}\t{left}").contains("Its cut next week")
}

fn check_against_next_year(current: Game) {
  lines = page_of(current)
  heights = lines[2].char_list()[first_column..]
  marks = lines[13].char_list()[first_column..]

  var land = copy current.farm
  while not land.is_between_years() { land.run_week() }
  for week in 0..weeks_in_year {
    land.run_week()
    ground = land.strips[0]
    expect (marks[week] == '■') == land.strips.any(other => other.cover >= 50)
    expect "{heights[week]}"
      == if ground.cut_in == week { "▲" } else { bars[(ground.cover * 7).ceil_div(100)] }
  }
}

test "whatever the player has done, the calendar has the cover of the year that's sown next" (
  first: Plan,
  steps: Steps,
) {
  for_each_step(first, steps, current => {
    for crop in Crop.all {
      var replanned = copy current
      replanned.choose_crop(crop)
      check_against_next_year(replanned)
    }
  })
}
