import extra/term_ui as ui
import ./crops { Plan }
import ./player { Player, down, right, screen_after, shift_tab, up, weeks, years }
import ./screens { row_of, soil_and_worth, sowing_of, years_shown }
import ./steps { Steps, for_each_step }

test "the Soil page comes after Years, and has only the next sowing before year 1" {
  screen = screen_after("\t".repeat(5))
  expect screen.lines()[0].ends_with("Years Soil") and years_shown(screen).is_empty()
  expect sowing_of(screen, "Next", each(0..strip_count)) == ["Wheat", "100%", "Sum 9"]
}

test "the Field page's keys choose and plan the strips" {
  var player = Player.new()
  screen = player.press(".{shift_tab}{right}1{up}")
  expect ui.highlighted_text(player.frame()).trim() == "2"
  expect sowing_of(screen, "Year 1", 1) == ["Wheat", "100%", "–"]
  expect sowing_of(screen, "Next", 1) == ["Barley", "90%", "Sum 4"]
  expect sowing_of(screen, "Next", 0) == ["Wheat", "80%", "Sum 9"]
}

test "with rotation on, the next sowing has the crop, soil and date that come true" {
  var player = Player.new()
  screen = player.press("o.{up}{shift_tab}")
  expect sowing_of(screen, "Next") == ["Millet", "90%", "Aut 4"]
  expect screen.contains("Until then wheat, cut Sum 10.")
  expect sowing_of(player.press(years(1)), "Year 2")[..2] == ["Millet", "90%"]
}

test "starting again clears the record and mends the soil" {
  var player = Player.new((80, 50))
  tired = player.press(years(5) + shift_tab)
  restarted = player.press("ry")
  expect years_shown(restarted).is_empty()
  for place in 0..strip_count {
    expect years_shown(tired).map(year => sowing_of(tired, "Year {year}", place)[1])
      == ["100%", "80%", "60%", "40%", "40%"]
    expect sowing_of(restarted, "Next", place)[..2] == ["Wheat", "100%"]
  }
}

test "a cut in the last week of autumn is on record, and tires the soil" {
  screen = screen_after("{up.repeat(16)}{weeks(35)}{down}{weeks(13 + 48)}{shift_tab}")
  expect sowing_of(screen, "Year 1") == ["Wheat", "100%", "$211"]
  expect sowing_of(screen, "Year 2") == ["Wheat", "80%", "$93"]
}

test "a crop that was never cut has a dash" {
  screen = screen_after("{up.repeat(16)}{weeks(36)}{down}{weeks(12 + 48)}{shift_tab}")
  expect sowing_of(screen, "Year 1") == ["Wheat", "100%", "–"]
  expect sowing_of(screen, "Year 2") == ["Wheat", "90%", "$199"]
}

test "a cut that sold for nothing has $0, and still tires the soil" {
  var player = Player.new()
  expect sowing_of(player.press("{down.repeat(12)}{weeks(8)}{shift_tab}"), "Year 1")[2] == "–"
  expect sowing_of(player.press("."), "Year 1")[2] == "$0"
  expect soil_and_worth(player.press("{weeks(39)}3\t\t")) == "90% $967"
  expect sowing_of(player.press("{years(1)}{shift_tab}{shift_tab}"), "Year 2")
    == ["Millet", "90%", "$439"]
}

test "a wild strip has $0 if it was mown, and otherwise a dash" {
  screen = screen_after("5{right}5{down}{years(1)}{shift_tab}")
  expect sowing_of(screen, "Year 1", 0)[2] == "–" and sowing_of(screen, "Year 1", 1)[2] == "$0"
}

test "two years of rest mend the poorest soil, and a larger window shows earlier years" {
  var player = Player.new()
  screen = player.press("{years(4)}4{years(1)}5{years(1)}2{years(1)}{shift_tab}")
  expect sowing_of(screen, "Year 5") == ["Hay", "40%", "$113"]
  expect sowing_of(screen, "Year 6") == ["Wild", "70%", "–"]
  expect sowing_of(screen, "Year 7") == ["Wheat", "100%", "$649"]
  expect years_shown(screen) == [4, 5, 6, 7] and screen.contains("Strip 1: cover")
  expect years_shown(player.resize((80, 50))) == [1, 2, 3, 4, 5, 6, 7]

  _ = player.resize((80, 24))
  expect years_shown(player.press(".")) == [5, 6, 7, 8]
}

test "whatever the player has done, each year's sales add up to those on the Years page" (
  first: Plan,
  steps: Steps,
) {
  for_each_step(first, steps, current => {
    var player = Player.new((80, 50))
    player.game = copy current
    screen = player.press(shift_tab)
    years_page = player.press(shift_tab)
    expect years_shown(screen).size == current.farm.weeks_run.ceil_div(48)
    for year in years_shown(screen) {
      sold = List.filled_by(strip_count, place => sowing_of(screen, "Year {year}", place)[2])
      total = sold.filter_map(cell => cell.replace("$", "").replace(",", "").to_int()).sum()
      if 48 * year <= current.farm.weeks_run {
        expect row_of(years_page, "{year} ")[1] == money(total)
      } else {
        expect years_page.contains("Sales {money(total)}, costs")
      }
    }
  })
}
