// The top line of every page: the date, the speed, how near the goal is, and the pages' names.
import extra/term_ui as ui
import extra/tui { Style }
import ./books { FinishedYear, good_run, good_years_to_win, year_of_win }
import ./calendar { weeks_in_year }
import ./game { Game, Page }
import ./paint { faint, ink, plain }

pub fn show(game: Game, columns: Size) {
  clock = if game.is_running { game.speed.symbol } else { "paused" }
  progress = " {goal(game.farm.finished_years)} "
  room =
    columns - Page.all.sum(page => 1 + page.title.size) - progress.char_count() - "  paused".size
  ui.row(() => {
    ui.label("{date(game.farm.weeks_run, room)}  {clock}", style: ink(plain, bold: true))
    ui.spacer()
    ui.label(progress, style: ink(paint.good))
    for page in Page.all {
      style = if page == game.page {
        Style { ..ink(plain, bold: true), underline: true }
      } else {
        ink(faint)
      }

      ui.label(" ")
      ui.label(page.title, style: style)
    }
  })
}

// The screen shows the farm as the last week left it. After a century, the week's whole name may
// not fit in `room` columns.
fn date(weeks_run: Size, room: Int) -> Text {
  if weeks_run == 0 { return "Year 1, before sowing" }
  last = weeks_run - 1
  (year, week) = (last / weeks_in_year + 1, last % weeks_in_year)
  in_full = "Year {year}, {calendar.long_name(week)}"
  if in_full.size <= room { in_full } else { "Year {year}, {calendar.short_name(week)}" }
}

// A dot for each good year of the run that's needed.
fn goal(years: [FinishedYear]) -> Text {
  if year_of_win(years) is some(year) { return "★ Won in {year}" }
  run = good_run(years)
  "Goal {"●".repeat(run)}{"○".repeat(good_years_to_win - run)}"
}
