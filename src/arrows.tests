// Which date the arrows move, on each page.
import ./calendar
import ./crops { Crop, CutWeek, Plan }
import ./game { Game, Page }
import ./games { grown, harvests }
import ./player { Player, down, left, right, up, weeks }
import ./screens { crop_and_date, soil_and_worth }
import ./steps { Steps, for_each_step }
import ./strip { strip_count }

test "on the Plan page, they move the date of rotation's crop, and leave the standing one's" {
  var player = Player.new()
  unripe = player.press("o{weeks(16)}\t{left.repeat(5)}")
  expect crop_and_date(unripe, :plan) == "Millet Sum 11" and soil_and_worth(unripe) == "90% $0"

  riper = player.press(right.repeat(3))
  expect crop_and_date(riper, :plan) == "Millet Aut 2" and soil_and_worth(riper) == "90% $580"

  _ = player.press(weeks(80))
  expect harvests(player.game.farm, 0) == ["Sum 9 for 767", "Aut 2 for 289"]
}

test "after a harvest, the Field page's arrows choose rotation's crop, and move its date" {
  var player = Player.new()
  expect crop_and_date(player.press("o{weeks(48)}{up}{up}"), :field) == "Millet Aut 6"

  off = player.press("o")
  expect crop_and_date(off, :field) == "Millet Aut 6"
  for place in 1..strip_count { expect crop_and_date(off, :field, place) == "Wheat! Sum 9" }
  expect crop_and_date(player.press("2"), :field) == "Wheat! Sum 9"
}

test "until the harvest, the Field page's arrows move the standing crop's date" {
  var player = Player.new()
  expect crop_and_date(player.press("o{weeks(4)}{up.repeat(3)}"), :field) == "Wheat Sum 12"

  // The next crop is still cut when it's ripe.
  _ = player.press(weeks(92))
  expect harvests(player.game.farm, 0) == ["Sum 12 for 606", "Aut 4 for 588"]
  expect grown(player.game.farm, 0) == "wheat millet"
}

// The plan that words such as "Wheat! Sum 9" stand for.
fn as_plan(words: Str) -> Plan {
  crop = Crop.all.first_where(crop => words.starts_with(crop.title)) else panic("no crop {words}")
  cut = List
    .filled_by(48, week => calendar.short_name(week))
    .find_where(name => words.ends_with(name))
  Plan { crop, cut: cut.map(week => CutWeek.of(week) else panic("a cut in week {week}")) }
}

fn player_on(page: Page, current: Game) -> Player {
  Player { ..Player.new(), game: Game { ..current, page, dialog: none } }
}

test "whatever the player has done, an arrow moves the date that's shown, and no other" (
  first: Plan,
  steps: Steps,
) {
  set_time_limit(120s)
  (page, later, earlier) =
    each((Page.field, up, down), (Page.plan, right, left), (Page.soil, up, down))
  for_each_step(first, steps, current => {
    for arrow in [later, earlier] {
      var player = player_on(page, current)
      shown = as_plan(crop_and_date(player.press(""), page))
      moved = if arrow == later { shown.moved(:later) } else { shown.moved(:earlier) }
      expect as_plan(crop_and_date(player.press(arrow), page)) == moved

      var plans = current.farm.chosen_plans, dates = current.farm.cuts_due
      plans[0] = moved
      if shown.crop == current.farm.strips[0].crop { dates[0] = moved.cut }
      expect player.game.farm.chosen_plans == plans and player.game.farm.cuts_due == dates
    }
  })
}

test "whatever the player has done, Graphs, Ledger and Years take an arrow as Field does" (
  first: Plan,
  steps: Steps,
  is_later: Bool,
) {
  set_time_limit(120s)
  arrow = if is_later { up } else { down }
  for_each_step(first, steps, current => {
    outcomes = [Page.field, :graphs, :ledger, :years].map(page => {
      var player = player_on(page, current)
      _ = player.press(arrow)
      (player.game.farm.chosen_plans, player.game.farm.cuts_due)
    })

    expect outcomes.all(outcome => outcome == outcomes[0])
  })
}
