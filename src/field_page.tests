import ./crops { Plan }
import ./player { Player, down, screen_after, up, weeks }
import ./screens { crop_and_date, row_of }
import ./steps { Steps, for_each_step }

// The strips that have a mark in their own columns, counting from 1. Color plays no part.
fn marked(screen: Str) -> List<Int> {
  row = screen.lines().first_where(line => line.starts_with("Crop")) else panic("no row of crops")
  var strips = List<Int>()
  for column, char in row.char_list() {
    if char == '!' { strips.push((column - 10) / 7 + 1) }
  }

  strips
}

test "the same grain again is marked from the strip's harvest until sowing" {
  var player = Player.new()
  expect marked(player.press(down.repeat(12))).is_empty()
  expect marked(player.press(weeks(8))).is_empty()
  expect marked(player.press(".")) == [1]
  expect marked(player.press(weeks(39))) == [1, 2, 3, 4, 5, 6, 7, 8, 9, 10]
  expect marked(player.press("3")) == [2, 3, 4, 5, 6, 7, 8, 9, 10]

  sown = player.press(".")
  expect marked(sown).is_empty() and sown.contains("Its cut is worth up to $967.")
}

test "the mark fits beside the longest name" {
  expect screen_after("1" + weeks(21)).contains("Barley! Wheat!")
}

test "grain that's never cut is marked once autumn is over" {
  expect not marked(screen_after(up.repeat(16) + weeks(35))).has(1)
  expect marked(screen_after(up.repeat(16) + weeks(36))).has(1)
}

test "whatever the player has done, only the same grain after a harvest is marked" (
  first: Plan,
  steps: Steps,
) {
  for_each_step(first, steps, current => {
    var frame = Frame.new((80, table_height))
    draw_table(edit frame, current)

    now = current.farm.weeks_run
    ground = current.farm.strips[0]
    is_autumn_over = now % weeks_in_year >= 36 or (now > 0 and now % weeks_in_year == 0)
    is_repeat =
      ground.crop is not (:hay | :wild) and current.farm.chosen_plans[0].crop == ground.crop
    expect marked(frame.text()).has(1)
      == (is_repeat
        and not current.farm.is_rotating
        and (ground.cut_done is not none or is_autumn_over))
  })
}

test "with rotation on, a strip shows its standing crop until the harvest, and then the next" {
  var player = Player.new()
  standing = player.press("o{weeks(4)}{up}")
  expect crop_and_date(standing, :field) == "Wheat Sum 10"
  expect standing.contains("Its cut is worth up to $980.")

  // The other strips are cut a week sooner.
  others_cut = player.press(weeks(17))
  expect crop_and_date(others_cut, :field) == "Wheat Sum 10"
  expect crop_and_date(others_cut, :field, 1) == "Millet Aut 4"

  cut = player.press(".")
  expect crop_and_date(cut, :field) == "Millet Aut 4"
  expect cut.contains("Strip 1: millet from the next sowing. Until then wheat, cut Sum 10.")
  expect marked(cut).is_empty()

  off = player.press("o")
  expect crop_and_date(off, :field) == "Wheat! Sum 10"
}

test "the table shows each strip's real counts" {
  var player = Player.new()
  screen = player.press(weeks(15))
  for at, title in ["Hoppers", "Mice", "Lizards", "Kestrels", "Secretary"] {
    counts = player.game.farm.census.of(Species.all[at]).tallies
      .map(tally => if tally.count == 0 { "·" } else { "{tally.count}" })
    expect row_of(screen, title)[1..] == counts
  }
}

test "the picture takes some of a tall window's spare rows, and pushes the crops down" {
  (rows, line_number) = each((24, 8), (30, 11), (36, 14), (50, 14))
  var player = Player.new((80, rows))
  expect player.press("").lines().find_where(line => line.starts_with("Crop ")) == line_number - 1
}
