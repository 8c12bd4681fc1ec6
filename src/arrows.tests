// Which date the arrows move, on each page.
import ./player { Player, left, right, row_of, up }

fn weeks(count: Size) -> Text { ".".repeat(count) }

// The first strip's crop and date on the Field page.
fn on_field(screen: Str) -> Text {
  "{row_of(screen, "Crop")[1]} {row_of(screen, "Cut")[1..3].join(" ")}"
}

// The first strip's crop, date, soil and worth on the Plan page.
fn on_plan(screen: Str) -> Text {
  row = row_of(screen, "1 ")
  "{row[1]} {row.last_items(4).join(" ")}"
}

// The week of the first strip's cut in each year, and what it sold for.
fn cuts(player: Player) -> List<(Int?, Int?)> {
  List.filled_by(player.game.farm.years_sown(), year => {
    ground = player.game.farm.strips_in(year)[0]
    (ground.cut_in, ground.sale())
  })
}

test "on the Plan page, they move the date of rotation's crop, and leave the standing one's" {
  var player = Player.new()
  expect on_plan(player.press("o{weeks(16)}\t{left.repeat(5)}")) == "Millet Sum 11 90% $0"
  expect on_plan(player.press(right.repeat(3))) == "Millet Aut 2 90% $580"
  _ = player.press(weeks(80))
  expect cuts(player) == [(20, 767), (25, 289)]
}

test "after a harvest, the Field page's arrows choose rotation's crop, and move its date" {
  var player = Player.new()
  expect on_field(player.press("o{weeks(48)}{up}{up}")) == "Millet Aut 6"

  off = player.press("o")
  expect on_field(off) == "Millet Aut 6"
  expect row_of(off, "Crop")[2..].join(" ") == "Wheat! ".repeat(9).trim()
  expect row_of(off, "Cut")[3..].join(" ") == "Sum 9 ".repeat(9).trim()
  expect on_field(player.press("2")) == "Wheat! Sum 9"
}

test "until the harvest, the Field page's arrows move the standing crop's date" {
  var player = Player.new()
  expect on_field(player.press("o{weeks(4)}{up.repeat(3)}")) == "Wheat Sum 12"
  _ = player.press(weeks(92))
  expect cuts(player) == [(23, 606), (27, 588)] and player.game.farm.strips[0].crop == :millet
}
