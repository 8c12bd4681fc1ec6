// The strips side by side, each with its plan and its animals.
import extra/tui { Frame, Style }
import ./game { Game }
import ./paint { backdrop, centered, faint, highlight, ink, plain }
import ./species { Species, species_count }
import ./strip { Place, strip_count }

pub const label_width = 10
pub const table_height = 2 + species_count
pub const repeat_mark = "!"

pub fn strip_width(frame: Frame) -> Size { max(frame.columns - label_width, 0) / strip_count }

pub fn draw_table(edit frame: Frame, game: Game) {
  paint.clear(edit frame)
  frame.put(0, 0, "Crop", ink(faint))
  frame.put(0, 1, "Cut", ink(faint))
  for row, kind in Species.all {
    frame.put(0, 2 + row, paint.short_title(kind), ink(paint.species_color(kind)))
  }

  for place in 0..strip_count { draw_column(edit frame, game, place) }
}

fn draw_column(edit frame: Frame, game: Game, place: Place) {
  width = strip_width(frame)
  left = label_width + place * width
  is_selected = place == game.selected
  on = if is_selected { highlight } else { backdrop }

  // The selection is reversed as well as shaded, so that it shows with no colors.
  plan = game.shown_plan(place)
  crop_style = ink(paint.crop_color(plan.crop), on, bold: true)
  frame.put(left, 0, centered(plan.crop.title, width), Style { ..crop_style, reverse: is_selected })
  if game.farm.repeats_grain(place) {
    after_title = left + (width + plan.crop.title.size) / 2
    frame.put(after_title, 0, repeat_mark, ink(paint.warning, on, bold: true))
  }

  frame.put(left, 1, centered(plan.cut_name(), width), ink(plain, on))

  for row, kind in Species.all {
    count = game.farm.census.of(kind).count(place)
    (text, color) = if count == 0 { ("·", faint) } else { ("{count}", paint.species_color(kind)) }
    frame.put(left, 2 + row, centered(text.pad_start(4), width), ink(color, on))
  }
}
