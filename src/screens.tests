// Reads what a screen shows. The strips' columns are those of a window that's 80 wide.
import extra/tui
import ./game { Page }
import ./strip { Place }

// The words of the first line that starts with this text.
pub fn row_of(screen: Str, start: Str) -> List<Text> {
  line = screen.lines().first_where(line => line.trim().starts_with(start))
    else panic("no row {start} in\n{screen}")
  line.words().map(word => "{word}")
}

// On the Field or Soil page, what a strip's column has in this many rows, from the one that has
// this label.
fn column_of(screen: Str, label: Str, rows: Size, place: Place) -> List<Text> {
  lines = screen.lines()
  top = lines.find_where(line => line.starts_with("{label}  "))
    else panic("no {label} in\n{screen}")
  lines[top..top + rows].map(line => {
    cell = line.pad_end(80).char_list()[10 + 7 * place..17 + 7 * place].map(char => "{char}")
    "{cell.join("").trim()}"
  })
}

// On the Soil page, a strip's three cells for a sowing such as "Year 2" or "Next".
pub fn sowing_of(screen: Str, label: Str, place: Place = 0) -> List<Text> {
  column_of(screen, label, 3, place)
}

// A strip's crop and date on this page, such as "Millet Aut 4", "Wheat! Sum 9" or "Wild never".
pub fn crop_and_date(screen: Str, page: Page, place: Place = 0) -> Text {
  match page {
    :field => column_of(screen, "Crop", 2, place).join(" ")
    :soil => {
      cells = sowing_of(screen, "Next", place)
      "{cells[0]} {cells[2]}"
    }
    :plan => {
      words = row_of(screen, "{place + 1} ")
      before_soil = words[..words.size - 2]
      date = before_soil.last_items(if before_soil.last() == "never" { 1 } else { 2 })
      "{words[1]} {date.join(" ")}"
    }
    :graphs | :ledger | :years => panic("the {page.title} page shows no crops")
  }
}

// On the Plan page, a strip's last two columns, such as "90% $967".
pub fn soil_and_worth(screen: Str, place: Place = 0) -> Text {
  row_of(screen, "{place + 1} ").last_items(2).join(" ")
}

// Whether a terminal with 16 colors shows this style's text or background in either of its reds.
pub fn is_red(style: tui.Style) -> Bool {
  drawn = tui.format_runs([tui.Run { text: "x", style }], :ansi16)
  drawn.cut('m').0.split(';').any(code => code is "31" | "91" | "41" | "101")
}

// The years on the Soil page. The heading and the news begin with a year too, but have no gap after
// it.
pub fn years_shown(screen: Str) -> List<Int> {
  screen.lines().filter_map(line => (try line.strip_prefix("Year ")).cut_text("  ").0.to_int())
}

// The color of these words, in the first line that starts with `start`.
pub fn color_of(frame: tui.Frame, start: Str, words: Str) -> Text {
  row = frame.text().lines().find_where(line => line.trim().starts_with(start))
    else panic("no row {start} in\n{frame.text()}")
  runs = frame.runs()
  run = runs[row].first_where(run => run.text.contains(words)) else panic("no {words} in one color")
  match run.style.color {
    :numbered(114) => "green"
    :numbered(221) => "yellow"
    :numbered(203) => "red"
    else => "another color"
  }
}
