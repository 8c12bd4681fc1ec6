// The boxes that cover the farm. The weeks stand still while one is open.
import extra/term_ui as ui
import extra/tui { Style }
import ./books { good_years_to_win }
import ./game { Dialog, Game, Page }
import ./hunters { Hunter }
import ./keys
import ./paint { repeat_mark }
import ./soil

table title_of(dialog: Dialog) -> Str {
  :help    => "Hunters in the Stubble"
  :won     => "A patchwork that lasts"
  :restart => "Start again?"
  :quit    => "Quit the game?"
}

pub fn show(edit game: Game, dialog: Dialog) {
  width = if dialog is :help { 78 } else { 50 }
  ui.dialog(dialog.name, title_of(dialog), width: :fixed(width), () => {
    // A dialog takes every key, so it has to listen for q itself. It does that before its own keys,
    // for the proof in view.stet that a game under way never quits unasked. The prover doesn't know
    // that keys come one at a time, so otherwise it would see a y start again, and a q then quit.
    keys.handle_quit(edit game)

    page = game.page
    match dialog {
      :help => notice(edit game, () => help(page))
      :won => notice(edit game, () => announce_win())
      :restart => ask_to_restart(edit game)
      :quit => ask_to_quit(edit game)
    }
  })
}

// The inside of a dialog that asks nothing, and is only there to be read.
fn notice(edit game: Game, content: fn()) {
  ui.column(gap: 1, padding: (1, 0), content)
  if ui.is_pressed(:enter) or ui.is_pressed(:escape) or ui.is_pressed(:char('?')) {
    game.dialog = none
  }
}

fn announce_win() {
  ui.text(
    "{good_years_to_win} years in a row have paid and kept their hunters. You've won! Play on to see how much more this farm can earn."
  )
  ui.label("Enter closes this.", style: ui.theme().muted)
}

fn ask_to_restart(edit game: Game) {
  ui.text("The farm goes back to year 1, with this plan.")
  if game.farm.plans_to_sow() != game.farm.chosen_plans {
    ui.text("Rotation's next crops aren't part of it.")
  }

  if ui.is_pressed(:char('y'), help: "start again") { game.restart() }
  play_on_keys(edit game)
  ui.key_help()
}

fn ask_to_quit(edit game: Game) {
  ui.text("Nothing is saved, so this farm will be lost.")
  if ui.is_pressed(:char('y'), help: "quit") { ui.quit() }
  play_on_keys(edit game)
  ui.key_help()
}

fn play_on_keys(edit game: Game) {
  if ui.is_pressed(:char('n'), help: "play on") or ui.is_pressed(:escape) { game.dialog = none }
}

fn help(page: Page) {
  ui.text(
    "Grasshoppers ' and mice • eat your grain. Lizards ~, kestrels \\v/ and secretary birds =o> eat them. Hunters go to the best hunting in sight, but tall cover hides most of the prey."
  )
  ui.text(
    "A cut lays the prey bare. The feast is brief, and the pests recover first from the famine that follows. Stagger the cuts to keep the birds fed, and leave wild strips for food and cover in winter."
  )
  ui.text(
    "A cut pays by its strip's soil, {soil.poorest}% to {soil.best}%. At sowing, a year of hay or wild adds {soil.gained_by_rest} points. Cut grain takes {soil.lost_to_cut}, and the same grain again takes {soil.lost_to_repeat}. After harvest, a {repeat_mark} on the Field page marks such a repeat."
  )
  ui.text(
    "To win, make a profit {good_years_to_win} years in a row, and never have fewer than {Hunter.lizard.safe} lizards, {Hunter.kestrel.safe} kestrels or {Hunter.secretary.safe} secretary birds.",
    style: Style { bold: true },
  )

  // The smallest screen has no row to spare between these.
  ui.column(() => {
    ui.text(keys.help(page))
    ui.label("Enter closes this.", style: ui.theme().muted)
  })
}
