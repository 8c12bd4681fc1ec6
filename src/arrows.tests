// Which date the arrows move, on each page.
import ./calendar
import ./crops { Crop, CutWeek, Plan }
import ./game { Game, Page }
import ./player { Player, down, left, right, row_of, up, weeks }
import ./steps { Steps, for_each_step }

// The first strip's crop and date on the Field page.
fn on_field(screen: Str) -> Text {
  "{row_of(screen, "Crop")[1]} {row_of(screen, "Cut")[1..3].join(" ")}"
}

// The first strip's crop, date, soil and worth on the Plan page.
fn on_plan(screen: Str) -> Text {
  row = row_of(screen, "1 ")
  "{row[1]} {row.last_items(4).join(" ")}"
}

// The week of the first strip's cut in each year, and what it sold for.
fn cuts(player: Player) -> List<(Int?, Int?)> {
  List.filled_by(player.game.farm.years_sown(), year => {
    ground = player.game.farm.strips_in(year)[0]
    (ground.cut_in, ground.sale())
  })
}

test "on the Plan page, they move the date of rotation's crop, and leave the standing one's" {
  var player = Player.new()
  expect on_plan(player.press("o{weeks(16)}\t{left.repeat(5)}")) == "Millet Sum 11 90% $0"
  expect on_plan(player.press(right.repeat(3))) == "Millet Aut 2 90% $580"
  _ = player.press(weeks(80))
  expect cuts(player) == [(20, 767), (25, 289)]
}

test "after a harvest, the Field page's arrows choose rotation's crop, and move its date" {
  var player = Player.new()
  expect on_field(player.press("o{weeks(48)}{up}{up}")) == "Millet Aut 6"

  off = player.press("o")
  expect on_field(off) == "Millet Aut 6"
  expect row_of(off, "Crop")[2..].join(" ") == "Wheat! ".repeat(9).trim()
  expect row_of(off, "Cut")[3..].join(" ") == "Sum 9 ".repeat(9).trim()
  expect on_field(player.press("2")) == "Wheat! Sum 9"
}

test "until the harvest, the Field page's arrows move the standing crop's date" {
  var player = Player.new()
  expect on_field(player.press("o{weeks(4)}{up.repeat(3)}")) == "Wheat Sum 12"
  _ = player.press(weeks(92))
  expect cuts(player) == [(23, 606), (27, 588)] and player.game.farm.strips[0].crop == :millet
}

// The first strip's crop and date, as they're read from the Field, Plan or Soil page.
fn plan_on(screen: Str, page: Page) -> Plan {
  (title, words) = match page {
    :plan => (row_of(screen, "1 ")[1], row_of(screen, "1 ").last_items(4).join(" "))
    :soil => (row_of(screen, "Next")[1], row_of(screen, "Cut")[1..3].join(" "))
    else => (row_of(screen, "Crop")[1], row_of(screen, "Cut")[1..3].join(" "))
  }

  crop = Crop.all.first_where(crop => title.starts_with(crop.title)) else panic("no crop {title}")
  cut = List
    .filled_by(48, week => calendar.short_name(week))
    .find_where(name => "{words} ".starts_with("{name} "))
  Plan { crop, cut: cut.map(week => CutWeek.of(week) else panic("a cut in week {week}")) }
}

fn player_on(page: Page, current: Game) -> Player {
  Player { ..Player.new(), game: Game { ..current, page, dialog: none } }
}

test "whatever the player has done, an arrow moves the date that's shown, and no other" (
  first: Plan,
  steps: Steps,
) {
  set_time_limit(120s)
  (page, later, earlier) =
    each((Page.field, up, down), (Page.plan, right, left), (Page.soil, up, down))
  for_each_step(first, steps, current => {
    for arrow in [later, earlier] {
      var player = player_on(page, current)
      shown = plan_on(player.press(""), page)
      moved = if arrow == later { shown.later() } else { shown.earlier() }
      expect plan_on(player.press(arrow), page) == moved

      var plans = current.farm.plans, dates = current.farm.cuts
      plans[0] = moved
      if shown.crop == current.farm.strips[0].crop { dates[0] = moved.cut }
      expect player.game.farm.plans == plans and player.game.farm.cuts == dates
    }
  })
}

test "whatever the player has done, Graphs, Ledger and Years take an arrow as Field does" (
  first: Plan,
  steps: Steps,
  is_later: Bool,
) {
  set_time_limit(120s)
  arrow = if is_later { up } else { down }
  for_each_step(first, steps, current => {
    outcomes = [Page.field, :graphs, :ledger, :years].map(page => {
      var player = player_on(page, current)
      _ = player.press(arrow)
      (player.game.farm.plans, player.game.farm.cuts)
    })

    expect outcomes.all(outcome => outcome == outcomes[0])
  })
}
