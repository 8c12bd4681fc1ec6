// The Field page: the strips side by side, each with its plan and its animals, and then small
// graphs and the food web.
import extra/term_ui as ui
import extra/tui { Frame }
import ./calendar { weeks_in_year }
import ./food_web
import ./game { Game }
import ./graphs
import ./paint { crop_color, faint, ink, plain, repeat_mark, species_color }
import ./picture
import ./species { Species, species_count }
import ./strip { strip_count }
import ./strip_columns { background_of, draw_row, strip_left, strip_width }
import ./strip_line

const table_height = 2 + species_count

// The picture takes some of a tall window's spare rows, and the graphs take the rest.
pub fn show(game: Game, spare_rows: Size) {
  picture_height = picture.min_height + min(spare_rows / 2, 6)
  ui.canvas(height: :fixed(picture_height), (edit frame) => picture.draw(edit frame, game.farm))
  ui.canvas(height: :fixed(table_height), (edit frame) => draw_table(edit frame, game))
  ui.label(strip_line.describe_selected(game))
  ui.row(height: :fill, gap: 1, () => {
    ui.canvas((edit frame) => graphs.draw(edit frame, game, 2 * weeks_in_year))
    ui.canvas(width: :fixed(food_web.width), (edit frame) => food_web.draw(edit frame, game))
  })
}

fn draw_table(edit frame: Frame, game: Game) {
  paint.clear(edit frame)
  draw_plans(edit frame, game)
  for at, kind in Species.all {
    (title, color) = (paint.short_title(kind), species_color(kind))
    draw_row(edit frame, 2 + at, title, game.selected, label_color: color, place => {
      count = game.farm.census.of(kind).count(place)
      if count == 0 { ("·".pad_start(4), faint) } else { ("{count}".pad_start(4), color) }
    })
  }
}

fn draw_plans(edit frame: Frame, game: Game) {
  plans = List.filled_by(strip_count, place => game.shown_plan(place))
  draw_row(edit frame, 0, "Crop", game.selected, is_heading: true, bold: true, place => {
    (plans[place].crop.title, crop_color(plans[place].crop))
  })

  draw_row(edit frame, 1, "Cut", game.selected, place => (plans[place].cut_name(), plain))

  for place in 0..strip_count {
    if not game.farm.repeats_grain(place) { continue }

    after_title = strip_left(frame, place) + (strip_width(frame) + plans[place].crop.title.size) / 2
    style = ink(paint.warning, background_of(place, game.selected), bold: true)
    frame.put(after_title, 0, repeat_mark, style)
  }
}
