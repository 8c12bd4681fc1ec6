// The Years page: each finished year's money, and its fewest hunters.
import extra/tui { Frame }
import ./books { FinishedYear, Year }
import ./hunters { Hunter }
import ./paint { faint, ink, money, plain }

const cell_width = 10
const hunters_column = 4 + 4 * cell_width

// The latest years that fit, with whatever spoiled each one in red.
pub fn draw(edit frame: Frame, years: [FinishedYear]) {
  paint.clear(edit frame)
  frame.put(
    0,
    1,
    "Profit so far: {money(years.sum(year => year.accounts.profit()))}",
    ink(plain, bold: true),
  )
  frame.put(hunters_column + 3, 1, "Fewest / safe number", ink(faint))
  frame.put(0, 2, "Year{cells(["Sales", "Costs", "To pests", "Profit"])}", ink(faint))
  for at, hunter in Hunter.all {
    frame.put(
      hunters_column + at * cell_width,
      2,
      cells([paint.short_title(hunter.species)]),
      ink(paint.species_color(hunter.species)),
    )
  }

  if years.is_empty() { frame.put(0, 4, "No year has ended yet.", ink(faint)) }
  first = max(years.size - max(frame.rows - 3, 0), 0)
  for at, year in years[first..] { draw_year(edit frame, 3 + at, first + at + 1, year.accounts) }
}

fn draw_year(edit frame: Frame, row: Size, number: Size, year: Year) {
  amounts = cells([money(year.sales), money(year.costs), money(year.lost_to_pests)])
  frame.put(0, row, "{number}".pad_start(4) + amounts, ink(plain))
  frame.put(
    hunters_column - cell_width,
    row,
    cells([money(year.profit())]),
    ink(verdict_color(year.pays())),
  )
  for at, hunter in Hunter.all {
    fewest = cells(["{year.fewest[at]}/{hunter.safe}"])
    frame.put(hunters_column + at * cell_width, row, fewest, ink(verdict_color(year.keeps(hunter))))
  }

  if year.is_good() {
    frame.put(hunters_column + 3 * cell_width + 2, row, "good", ink(paint.good, bold: true))
  }
}

fn cells(texts: [Str]) -> Text { texts.map(text => text.pad_start(cell_width)).join("") }

fn verdict_color(is_met: Bool) -> u8 {
  if is_met { paint.good } else { paint.bad }
}
