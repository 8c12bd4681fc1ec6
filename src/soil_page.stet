// What each strip has grown and earned, and what that has done to its soil.
import extra/tui { Frame }
import ./game { Game }
import ./paint { crop_color, faint, ink, money, plain }
import ./strip { strip_count }
import ./strip_columns { draw_row }
import ./strip_line

// Three rows of figures, and one below them.
const year_height = 4

// The latest years that fit, and then the next sowing.
pub fn draw(edit frame: Frame, game: Game) {
  paint.clear(edit frame)
  draw_row(edit frame, 0, "Strip", game.selected, place => ("{place + 1}", faint), is_heading: true)

  years = game.farm.years_sown()
  shown = min(years, max((frame.rows - 1) / year_height - 1, 0))
  for nth in 0..shown {
    draw_year(edit frame, 1 + nth * year_height, game, years - shown + nth)
  }

  draw_next_sowing(edit frame, 1 + shown * year_height, game)
}

fn draw_year(edit frame: Frame, top: Size, game: Game, year: Size) {
  strips = game.farm.strips_in(year)
  draw_row(edit frame, top, "Year {year + 1}", game.selected, place => {
    (strips[place].crop.title, crop_color(strips[place].crop))
  })

  draw_row(edit frame, top + 1, " Soil", game.selected, place => ("{strips[place].soil}%", plain))
  draw_row(edit frame, top + 2, " Sold", game.selected, place => {
    if strips[place].sale() is some(dollars) { (money(dollars), plain) } else { ("–", faint) }
  })
}

fn draw_next_sowing(edit frame: Frame, top: Size, game: Game) {
  plans = List.filled_by(strip_count, place => game.shown_plan(place))
  draw_row(edit frame, top, "Next", game.selected, place => {
    (plans[place].crop.title, crop_color(plans[place].crop))
  })

  draw_row(edit frame, top + 1, " Soil", game.selected, place => {
    ("{game.farm.next_soil(place)}%", plain)
  })

  draw_row(edit frame, top + 2, " Cut", game.selected, place => (plans[place].cut_name(), plain))

  // A date can move this year's cut too, which the row above doesn't show.
  frame.put(0, top + 3, strip_line.describe_selected(game), ink(plain))
}
