// The births, deaths and moves behind the counts.
import extra/tui { Frame }
import ./game { Game }
import ./ledger { Account }
import ./paint { faint, ink, plain, species_color }
import ./species { Species, species_count }

const name_width = 17
const cell_width = 7
const headings = ["Start", "+Born", "+In", "-Eaten", "-Unfed", "-Cold", "-Age", "-Out", "=Now"]

pub fn draw(edit frame: Frame, game: Game) {
  paint.clear(edit frame)
  now = game.farm.census
  place = game.selected
  draw_table(
    edit frame,
    0,
    "Strip {place + 1}, week",
    kind => ledger.of_strip(game.week_start.of(kind), now.of(kind), place),
  )
  draw_table(
    edit frame,
    1,
    "Strip {place + 1}, year",
    kind => ledger.of_strip(game.year_start.of(kind), now.of(kind), place),
  )
  draw_table(
    edit frame,
    2,
    "Whole farm, year",
    kind => ledger.of_farm(game.year_start.of(kind), now.of(kind)),
  )
}

fn draw_table(edit frame: Frame, nth: Size, title: Str, account_of: fn(Species) -> Account) {
  top = 1 + nth * (species_count + 2)
  frame.put(0, top, title, ink(plain, bold: true))
  frame.put(
    name_width,
    top,
    headings.map(heading => heading.pad_start(cell_width)).join(""),
    ink(faint),
  )
  for at, kind in Species.all {
    Account { opening, born, moved_in, eaten, starved, exposed, aged, moved_out, closing } =
      account_of(kind)
    amounts = [opening, born, moved_in, eaten, starved, exposed, aged, moved_out, closing]
    cells = amounts.map(amount => "{amount}".pad_start(cell_width))
    frame.put(
      0,
      top + 1 + at,
      kind.title.pad_end(name_width) + cells.join(""),
      ink(species_color(kind)),
    )
  }
}
