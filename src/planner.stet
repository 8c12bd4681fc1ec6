// The year that's sown next on one calendar, where gaps in food and cover are easy to see.
import extra/tui { Frame, Style }
import ./books
import ./calendar { Season, weeks_in_season, weeks_in_year }
import ./crops { Crop }
import ./game { Game }
import ./hunters { safe_cover }
import ./paint { bars, crop_color, faint, ink, money, plain }
import ./strip { Place, Strip, strip_count }
import ./strip_line

const first_column = 11
const notes_column = first_column + weeks_in_year + 2

// The prey in a new stubble lasts about this long.
const weeks_of_feast = 2

table advice(crop: Crop) -> Str {
  :barley => "an early feast, and then the longest famine"
  :wheat  => "a feast in high summer"
  :millet => "bare in spring, but feeds birds into autumn"
  :hay    => "rests the land, regrows, gives a little cover"
  :wild   => "rests the land; food and cover, but hides prey"
}

pub fn draw(edit frame: Frame, game: Game) {
  paint.clear(edit frame)
  frame.put(0, 1, "Year {game.farm.years_sown() + 1}", ink(plain, bold: true))
  for at, season in Season.all {
    frame.put(first_column + at * weeks_in_season, 1, "│{season.title}", ink(faint))
  }

  if game.farm.weeks_run > 0 {
    frame.put(first_column + game.farm.last_week(), 0, "▼", ink(plain))
  }

  frame.put(notes_column, 1, "Cut    Soil  Worth", ink(faint))

  years = List.filled_by(strip_count, place => game.farm.forecast(place))
  for place in 0..strip_count { draw_strip(edit frame, 2 + place, game, place, years[place]) }
  draw_totals(edit frame, 2 + strip_count, game, years)

  // A date can move this year's cut too, which the calendar doesn't show.
  frame.put(0, 4 + strip_count, strip_line.describe_selected(game), ink(plain))
  draw_crops(edit frame, 5 + strip_count)
}

fn draw_strip(edit frame: Frame, row: Size, game: Game, place: Place, year: [Strip]) {
  plan = game.shown_plan(place)
  style = ink(crop_color(plan.crop))
  name = "{"{place + 1}".pad_start(2)} {plan.crop.title.pad_end(7)}"
  frame.put(0, row, name, Style { ..style, bold: true, reverse: place == game.selected })
  for week, ground in year {
    frame.put(first_column + week, row, bars[(ground.cover * 7).ceil_div(100)], style)
  }

  if plan.cut is some(week) { frame.put(first_column + week, row, "▲", ink(plain)) }
  soil = "{game.farm.next_soil(place)}%".pad_start(4)
  worth = money(game.farm.next_worth(place)).pad_start(7)
  frame.put(notes_column, row, "{plan.cut_name().pad_end(7)}{soil}{worth}", ink(plain))
}

fn draw_totals(edit frame: Frame, row: Size, game: Game, years: [List<Strip>]) {
  frame.put(0, row, "Feasts", ink(plain))
  frame.put(0, row + 1, "Cover", ink(plain))
  for week in 0..weeks_in_year {
    is_feast =
      years.any(year => year[week].weeks_since_cut(week) is some(weeks) and weeks < weeks_of_feast)
    has_cover = years.any(year => year[week].cover >= safe_cover)
    frame.put(
      first_column + week,
      row,
      if is_feast { "■" } else { "·" },
      ink(if is_feast { paint.good } else { faint }),
    )
    frame.put(
      first_column + week,
      row + 1,
      if has_cover { "■" } else { "×" },
      ink(if has_cover { paint.good } else { paint.bad }),
    )
  }

  total = List.filled_by(strip_count, place => game.farm.next_worth(place)).sum()
  frame.put(notes_column, row, "Total {money(total).pad_start(12)}", ink(plain, bold: true))
  frame.put(
    notes_column,
    row + 1,
    "Costs {money(books.costs_of(game.farm.plans_to_sow())).pad_start(12)}",
    ink(plain, bold: true),
  )
}

fn draw_crops(edit frame: Frame, top: Size) {
  frame.put(0, top, "Key Crop    Ripe    Price  Seed", ink(faint))
  for at, crop in Crop.all {
    ripe = if crop.price > 0 { calendar.short_name(crop.ripens) } else { "" }
    figures = "{ripe.pad_end(7)}{money(crop.price).pad_start(6)}{money(crop.seed).pad_start(6)}"
    frame.put(
      0,
      top + 1 + at,
      " {at + 1}  {crop.title.pad_end(8)}{figures}  {advice(crop)}",
      ink(crop_color(crop)),
    )
  }
}
