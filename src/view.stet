// Puts the screen together, and passes each key and each week to the game.
import extra/term_ui as ui
import ./calendar { weeks_in_year }
import ./dialogs
import ./field_page
import ./game { Game }
import ./graphs
import ./heading
import ./keys
import ./ledger_page
import ./news
import ./paint { ink, plain }
import ./planner
import ./soil_page
import ./years_page

const min_columns = 80
const min_rows = 24

// This runs again after every key or timer, so change the state only inside a handler, such as
// `if ui.is_pressed(…)` or `if ui.every(…)`.
//
// The caller gives the window's size as it is now. `ui.with_size` has that of the last frame, so a
// key or a timer that came with a resize would get past it.
pub fn show(edit game: Game, columns: Int, rows: Int) {
  // Nothing about the game changes while the player can't see it.
  claim if columns < 80 or rows < 24 { identical(game, old game) }

  // A game that's under way and in view isn't ended until the player has been asked.
  claim if columns >= 80
      and rows >= 24
      and old game.farm.weeks_run > 0
      and old game.dialog != :quit {
    ui.quit never called
  }

  if columns < min_columns or rows < min_rows { return ask_for_room() }

  screen(game, columns, rows)
  if game.dialog is some(dialog) { return dialogs.show(edit game, dialog) }

  keys.handle(edit game)
  if game.is_running and ui.every("week", game.speed.week_lasts) { game.run_week() }
}

fn ask_for_room() {
  ui.text(
    "The farm needs {min_columns} columns and {min_rows} rows. Enlarge the window, or press q."
  )
  if ui.is_pressed(:char('q')) { ui.quit() }

  // This takes the library's own keys too, such as Ctrl-Z.
  ui.intercept_keys(event => event is not (:key(:char('q'), :plain) | :key(:char('c'), :ctrl)))
}

fn screen(game: Game, columns: Size, rows: Size) {
  ui.column(height: :fill, style: ink(plain), () => {
    heading.show(game, columns)
    match game.page {
      :field => field_page.show(game, rows - min_rows)
      :plan => ui.canvas((edit frame) => planner.draw(edit frame, game))
      :graphs => ui.canvas((edit frame) => graphs.draw(edit frame, game, 6 * weeks_in_year))
      :ledger => ui.canvas((edit frame) => ledger_page.draw(edit frame, game))
      :years => ui.canvas((edit frame) => years_page.draw(edit frame, game.farm.finished_years))
      :soil => ui.canvas((edit frame) => soil_page.draw(edit frame, game))
    }

    (line, color) = news.latest(game.farm)
    ui.label(line, style: ink(color))
    keys.show_line(game)
  })
}
