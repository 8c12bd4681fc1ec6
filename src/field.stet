// The strips side by side, each with its plan and its animals.
import extra/tui { Frame, Style }
import ./calendar
import ./farm { Farm }
import ./game { Game }
import ./paint { backdrop, centered, faint, highlight, ink, plain }
import ./species { Species, species_count }
import ./strip { Place, strip_count }

pub const label_width = 10
pub const table_height = 2 + species_count
pub const repeat_mark = "!"

pub fn strip_width(frame: Frame) -> Size { max(frame.columns - label_width, 0) / strip_count }

pub fn draw_table(edit frame: Frame, game: Game) {
  paint.clear(edit frame)
  frame.put(0, 0, "Crop", ink(faint))
  frame.put(0, 1, "Cut", ink(faint))
  for row, kind in Species.all {
    frame.put(0, 2 + row, paint.short_title(kind), ink(paint.species_color(kind)))
  }

  for place in 0..strip_count { draw_column(edit frame, game, place) }
}

fn draw_column(edit frame: Frame, game: Game, place: Place) {
  width = strip_width(frame)
  left = label_width + place * width
  is_selected = place == game.selected
  on = if is_selected { highlight } else { backdrop }

  // The selection is reversed as well as shaded, so that it shows with no colors.
  plan = game.shown_plan(place)
  crop_style = ink(paint.crop_color(plan.crop), on, bold: true)
  frame.put(left, 0, centered(plan.crop.title, width), Style { ..crop_style, reverse: is_selected })
  if game.farm.repeats_grain(place) {
    after_title = left + (width + plan.crop.title.size) / 2
    frame.put(after_title, 0, repeat_mark, ink(paint.warning, on, bold: true))
  }

  frame.put(left, 1, centered(plan.cut_name(), width), ink(plain, on))

  for row, kind in Species.all {
    count = game.farm.census.of(kind).count(place)
    (text, color) = if count == 0 { ("·", faint) } else { ("{count}", paint.species_color(kind)) }
    frame.put(left, 2 + row, centered(text.pad_start(4), width), ink(color, on))
  }
}

// A line about the selected strip as it stands now, to go with the table.
pub fn describe_selected(game: Game) -> Text {
  plan = game.shown_plan(game.selected)
  ground = game.farm.strips[game.selected]
  name = "Strip {game.selected + 1}"
  if plan.crop != ground.crop {
    date = game.farm.cut_done_or_coming(game.selected).map(week => calendar.short_name(week))
      else "never"
    return "{name}: {plan.crop.name} from the next sowing. Until then {ground.crop.name}, cut {date}."
  }

  damage = if ground.crop.price > 0 { ", pests ate {ground.percent_eaten()}%" } else { "" }
  "{name}: cover {ground.cover}%{damage}. {describe_next_cut(game.farm, game.selected)}."
}

fn describe_next_cut(land: Farm, place: Place) -> Text {
  if land.is_harvest_over(place) {
    return "Next year it {describe_worth(land.next_worth(place))}"
  }

  week = land.cut_done_or_coming(place) else return "It will earn nothing"
  cut = if week == land.next_week() { "Its cut next week" } else { "Its cut" }
  "{cut} {describe_worth(land.strips[place].worth_in(week))}"
}

fn describe_worth(worth: Size) -> Text {
  if worth == 0 { "will earn nothing" } else { "is worth up to {paint.money(worth)}" }
}
