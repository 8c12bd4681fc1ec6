// The boxes that cover the farm. The weeks stand still while one is open.
import extra/term_ui as ui
import extra/tui { Style }
import ./books { good_years_to_win }
import ./game { Dialog, Game, Page }
import ./hunters { Hunter }
import ./keys
import ./paint { repeat_mark }
import ./soil

pub fn show(edit game: Game, dialog: Dialog) {
  match dialog {
    :help => {
      page = game.page
      boxed(edit game, "Hunters in the Stubble", 78, () => help(page))
    }
    :won => boxed(edit game, "A patchwork that lasts", 50, () => {
      ui.text(
        "{good_years_to_win} years in a row have paid and kept their hunters. You've won! Play on to see how much more this farm can earn."
      )
      ui.label("Enter closes this.", style: ui.theme().muted)
    })
    :restart => ui.dialog("restart", "Start again?", () => {
      ui.text("The farm goes back to year 1, with this plan.")
      if game.farm.plans_to_sow() != game.farm.chosen_plans {
        ui.text("Rotation's next crops aren't part of it.")
      }

      keys.handle_quit(edit game)
      if ui.is_pressed(:char('y'), help: "start again") { game.restart() }
      play_on_keys(edit game)
      ui.key_help()
    })
    :quit => ui.dialog("quit", "Quit the game?", () => {
      ui.text("Nothing is saved, so this farm will be lost.")
      if ui.is_pressed(:char('y'), help: "quit") { ui.quit() }
      play_on_keys(edit game)
      ui.key_help()
    })
  }
}

// A dialog that's only there to be read.
fn boxed(edit game: Game, title: Str, width: Size, content: fn()) {
  ui.dialog(title, title, width: :fixed(width), () => {
    ui.column(gap: 1, padding: (1, 0), content)
    if ui.is_pressed(:enter) or ui.is_pressed(:escape) or ui.is_pressed(:char('?')) {
      game.dialog = none
    }

    keys.handle_quit(edit game)
  })
}

fn play_on_keys(edit game: Game) {
  if ui.is_pressed(:char('n'), help: "play on") or ui.is_pressed(:escape) { game.dialog = none }
}

fn help(page: Page) {
  ui.text(
    "Grasshoppers ' and mice • eat your grain. Lizards ~, kestrels \\v/ and secretary birds =o> eat them. Hunters go to the best hunting in sight, but tall cover hides most of the prey."
  )
  ui.text(
    "A cut lays the prey bare. The feast is brief, and the pests recover first from the famine that follows. Stagger the cuts to keep the birds fed, and leave wild strips for food and cover in winter."
  )
  ui.text(
    "A cut pays by its strip's soil, {soil.poorest}% to {soil.best}%. At sowing, a year of hay or wild adds {soil.gained_by_rest} points. Cut grain takes {soil.lost_to_cut}, and the same grain again takes {soil.lost_to_repeat}. After harvest, a {repeat_mark} on the Field page marks such a repeat."
  )
  ui.text(
    "To win, make a profit {good_years_to_win} years in a row, and never have fewer than {Hunter.lizard.safe} lizards, {Hunter.kestrel.safe} kestrels or {Hunter.secretary.safe} secretary birds.",
    style: Style { bold: true },
  )

  // The smallest screen has no row to spare between these.
  ui.column(() => {
    ui.text(keys.help(page))
    ui.label("Enter closes this.", style: ui.theme().muted)
  })
}
