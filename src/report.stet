// How the years have gone, and how near the goal is.
import extra/tui { Frame }
import ./books { FinishedYear, Year, good_run, good_years_to_win, year_of_win }
import ./farm { Farm }
import ./hunters { Hunter }
import ./paint { faint, ink, money, plain }

// A dot for each good year of the run that's needed.
pub fn goal(years: [FinishedYear]) -> Text {
  if year_of_win(years) is some(year) { return "★ Won in {year}" }
  run = good_run(years)
  "Goal {"●".repeat(run)}{"○".repeat(good_years_to_win - run)}"
}

// One line about the year so far, and its color.
pub fn news(land: Farm) -> (Text, u8) {
  if land.weeks_run == 0 {
    return (
      "Plan the strips, and press Space to sow. Press ? to see how the farm works.",
      paint.warning,
    )
  }

  year = land.year
  lost = Hunter.all
    .filter(hunter => not year.keeps(hunter))
    .map(hunter => hunter.species.title.lower_ascii())
  shortage = if lost.is_empty() { "" } else { " Too few {lost.join(", ")}." }
  if not land.is_between_years() {
    return (
      "Sales {money(year.sales)}, costs {money(year.costs)}.{shortage}",
      if lost.is_empty() { plain } else { paint.bad },
    )
  }

  outcome = "Year {land.finished_years.size} {if year.profit() < 0 { "lost" } else { "made" }} {money(year.profit().abs())}"
  if year.is_good() {
    return ("{outcome}, and kept its hunters. Space sows.", paint.good)
  }

  ("{outcome}.{shortage} Space sows.", if lost.is_empty() { paint.warning } else { paint.bad })
}

const cell_width = 10
const hunters_column = 4 + 4 * cell_width

// The latest years that fit, with whatever spoiled each one in red.
pub fn draw(edit frame: Frame, years: [FinishedYear]) {
  paint.clear(edit frame)
  frame.put(
    0,
    1,
    "Profit so far: {money(years.sum(year => year.accounts.profit()))}",
    ink(plain, bold: true),
  )
  frame.put(hunters_column + 3, 1, "Fewest / safe number", ink(faint))
  frame.put(0, 2, "Year{cells(["Sales", "Costs", "To pests", "Profit"])}", ink(faint))
  for at, hunter in Hunter.all {
    frame.put(
      hunters_column + at * cell_width,
      2,
      cells([paint.short_title(hunter.species)]),
      ink(paint.species_color(hunter.species)),
    )
  }

  if years.is_empty() { frame.put(0, 4, "No year has ended yet.", ink(faint)) }
  first = max(years.size - max(frame.rows - 3, 0), 0)
  for at, year in years[first..] { draw_year(edit frame, 3 + at, first + at + 1, year.accounts) }
}

fn draw_year(edit frame: Frame, row: Size, number: Size, year: Year) {
  amounts = cells([money(year.sales), money(year.costs), money(year.lost_to_pests)])
  frame.put(0, row, "{number}".pad_start(4) + amounts, ink(plain))
  frame.put(
    hunters_column - cell_width,
    row,
    cells([money(year.profit())]),
    ink(verdict_color(year.pays())),
  )
  for at, hunter in Hunter.all {
    fewest = cells(["{year.fewest[at]}/{hunter.safe}"])
    frame.put(hunters_column + at * cell_width, row, fewest, ink(verdict_color(year.keeps(hunter))))
  }

  if year.is_good() {
    frame.put(hunters_column + 3 * cell_width + 2, row, "good", ink(paint.good, bold: true))
  }
}

fn cells(texts: [Str]) -> Text { texts.map(text => text.pad_start(cell_width)).join("") }

fn verdict_color(is_met: Bool) -> u8 {
  if is_met { paint.good } else { paint.bad }
}
