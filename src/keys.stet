// What each key does, and how the screen tells the player.
import extra/term_ui as ui
import extra/tui { Key, Run }
import ./crops { Crop }
import ./game { Game, Page }
import ./paint { faint, ink, plain }

table Arrow | key: Key | symbol: Str {
  left      | :left    | "←"
  right     | :right   | "→"
  up        | :up      | "↑"
  down      | :down    | "↓"
}

type Arrows { previous_strip: Arrow, next_strip: Arrow, earlier_cut: Arrow, later_cut: Arrow }

// The Plan page has the strips down the page and the weeks across it, so its arrows are swapped.
fn arrows_on(page: Page) -> Arrows {
  if page is :plan {
    Arrows { previous_strip: :up, next_strip: :down, earlier_cut: :left, later_cut: :right }
  } else {
    Arrows { previous_strip: :left, next_strip: :right, earlier_cut: :down, later_cut: :up }
  }
}

pub fn handle(edit game: Game) {
  arrows = arrows_on(game.page)
  if ui.is_pressed(arrows.previous_strip.key) { game.select_next(-1) }
  if ui.is_pressed(arrows.next_strip.key) { game.select_next(1) }
  if ui.is_pressed(arrows.earlier_cut.key) { game.move_cut(:earlier) }
  if ui.is_pressed(arrows.later_cut.key) { game.move_cut(:later) }
  for at, digit in "12345".char_list() {
    if ui.is_pressed(:char(digit)) { game.choose_crop(Crop.all[at]) }
  }

  if ui.is_pressed(:char('o')) { game.toggle_rotation() }
  if ui.is_pressed(:char(' ')) { game.is_running = not game.is_running }
  if ui.is_pressed(:char('.')) {
    game.is_running = false
    game.run_week()
  }

  if ui.is_pressed(:char('+')) or ui.is_pressed(:char('=')) { game.change_speed(1) }
  if ui.is_pressed(:char('-')) { game.change_speed(-1) }
  if ui.is_pressed(:tab) { game.turn_page(1) }
  if ui.is_pressed(:tab, mods: :shift) { game.turn_page(-1) }
  if ui.is_pressed(:char('r')) { game.dialog = :restart }
  if ui.is_pressed(:char('?')) { game.dialog = :help }
  handle_quit(edit game)
}

// Asks first if there's a game to lose.
pub fn handle_quit(edit game: Game) {
  if not ui.is_pressed(:char('q')) { return }
  if game.farm.weeks_run == 0 { ui.quit() } else { game.dialog = :quit }
}

// The bottom line of every page.
pub fn show_line(game: Game) {
  arrows = arrows_on(game.page)
  keys = [
    (pair(arrows.previous_strip, arrows.next_strip), "strip"),
    ("1-5", "crop"),
    (pair(arrows.earlier_cut, arrows.later_cut), "cut"),
    ("Space", if game.is_running { "pause" } else { "run" }),
    ("+-", "speed"),
    ("Tab", "page"),
    ("?", "help"),
    ("q", "quit"),
  ]

  // The keys close up, to leave room for the sign in 80 columns.
  gap = if game.farm.is_rotating { " " } else { "  " }
  var runs = List<Run>()
  for (key, action) in keys {
    runs.push(Run { text: key, style: ink(plain, bold: true) })
    runs.push(Run { text: " {action}{gap}", style: ink(faint) })
  }

  if game.farm.is_rotating {
    runs.push(Run { text: "Rotation on", style: ink(paint.good, bold: true) })
  }

  ui.styled_text(runs, wraps: false)
}

// Two opposite arrows in their usual order, which is "←→" or "↑↓".
fn pair(one: Arrow, other: Arrow) -> Text {
  if Int(one) < Int(other) { "{one.symbol}{other.symbol}" } else { "{other.symbol}{one.symbol}" }
}

// The help's list of the keys.
pub fn help(page: Page) -> Text {
  arrows = arrows_on(page)
  strip_keys = "{arrows.previous_strip.symbol} {arrows.next_strip.symbol}"
  cut_keys = "{arrows.later_cut.symbol} {arrows.earlier_cut.symbol}"
  """
    {strip_keys}  choose a strip                         Space  run or pause
    {cut_keys}  cut it later or earlier, or never      .      run one week
    1-5  sow it next with barley, wheat,        + -    faster or slower
         millet or hay, or leave it wild        Tab    next page
    r    start again with the same plan         q      quit
    o    turn rotation on or off: barley, wheat, millet, hay, barley
    """
}
