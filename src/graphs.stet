// Each population over time, with the harvests marked beneath.
import extra/tui { Frame }
import ./calendar { weeks_in_year }
import ./game { Game }
import ./history { Sample }
import ./hunters { Hunter }
import ./paint { bars, faint, ink, plain, species_color }
import ./species { Species, species_count }
import ./strip_columns { label_width }

// The weeks that one column shows, and how many had been run by the first of them.
type Column { first_week: Size, samples: [Sample] }

fn Column.has_cut(self) -> Bool { @samples.any(sample => sample.strips_cut > 0) }

// A column always covers the same weeks, so that the graph scrolls without changing shape.
fn columns_of(game: Game, count: Size, weeks_each: Size) -> List<Column> {
  samples = game.history.samples[..]
  now = game.farm.weeks_run
  oldest = now + 1 - samples.size
  last = now / weeks_each
  var columns = List<Column>()
  for nth in max(last + 1 - count, oldest.ceil_div(weeks_each))..=last {
    start = nth * weeks_each - oldest
    columns.push(Column {
      first_week: nth * weeks_each,
      samples: samples[start..min(start + weeks_each, samples.size)],
    })
  }

  columns
}

// Shows about this many of the latest weeks.
pub fn draw(edit frame: Frame, game: Game, weeks: Size) {
  paint.clear(edit frame)
  width = frame.columns - label_width
  height = (frame.rows - 2) / species_count
  if width < 1 or height < 1 { return }

  weeks_each = max(weeks / width, 1)
  columns = columns_of(game, width, weeks_each)
  frame.put(0, 0, "Populations", ink(plain, bold: true))
  frame.put(12, 0, "last {width * weeks_each} weeks", ink(faint))
  for at, kind in Species.all {
    draw_species(edit frame, 1 + at * height, height, kind, columns)
  }

  draw_axis(edit frame, 1 + species_count * height, columns)
}

// Each species has its own scale. A column is red if a hunter fell below its safe number in it.
fn draw_species(edit frame: Frame, top: Size, height: Size, kind: Species, columns: [Column]) {
  highs = columns.map(column => column.samples.map(sample => sample.count(kind)).max() else 0)
  peak = highs.max() else 0
  safe = Hunter.all.first_where(hunter => hunter.species == kind)?.safe else 0
  frame.put(0, top, paint.short_title(kind), ink(species_color(kind)))
  if height >= 2 { frame.put(0, top + 1, "max {peak}", ink(faint)) }
  if height >= 3 and safe > 0 { frame.put(0, top + 2, "safe {safe}", ink(faint)) }

  // The top eighth stays clear, to part this graph from the one above.
  eighths = 8 * height - 1
  for at, column in columns {
    is_short = column.samples.any(sample => sample.count(kind) < safe)
    style = ink(if is_short { paint.bad } else { species_color(kind) })
    if highs[at] == 0 {
      frame.put(label_width + at, top + height - 1, "×", style)
      continue
    }

    level = (highs[at] * eighths).ceil_div(peak)
    for row in 0..height {
      frame.put(
        label_width + at,
        top + height - 1 - row,
        bars[(level - 8 * row).clamp(0, 8)],
        style,
      )
    }
  }
}

fn draw_axis(edit frame: Frame, row: Size, columns: [Column]) {
  frame.put(0, row, "Cuts", ink(faint))
  frame.put(label_width, row, "─".repeat(frame.columns - label_width), ink(paint.highlight))
  for at, column in columns {
    if column.has_cut() {
      frame.put(label_width + at, row, "▲", ink(paint.crop_color(:wheat)))
    }

    // A year's number goes where its first week has been run. Part of one would read as another
    // year, so it's left out unless it all fits.
    year = max(column.first_week - 1, 0).ceil_div(weeks_in_year)
    name = "Y{year + 1}"
    has_room = label_width + at + name.size <= frame.columns
      and not columns[at..].first_items(name.size).any(under => under.has_cut())
    if has_room and year * weeks_in_year + 1 < column.first_week + column.samples.size {
      frame.put(label_width + at, row, name, ink(faint))
    }
  }
}
