// What red means on the Field and Graphs pages.
import ./farm { Plans, monoculture }
import ./game { Game, Page }
import ./hunters { Hunter }
import ./patchworks { hint, patchwork }
import ./player { Player }
import ./screens { is_red }

// A shortage is told by a hunter's graph, by its being gone from the food web, and by the news.
fn check_reds(edit player: Player) {
  frame = player.frame()
  lines = frame.text().lines()
  scarce = Hunter.all.filter(hunter => {
    player.game.history.samples.any(sample => sample.count(hunter.species) < hunter.safe)
  })

  var graphed: Species? = none
  for row, runs in frame.runs() {
    graphed =
      Species.all.first_where(kind => lines[row].starts_with(short_title(kind))) else graphed
    for run in runs {
      // The two palettes agree, so no other color of the 256 turns red among 16.
      expect is_red(run.style) == (run.style.color == :numbered(bad))
      if not is_red(run.style) { continue }

      if run.text.char_list().all(char => char == '×' or bars.has("{char}")) {
        expect scarce.any(hunter => hunter.species == graphed)
      } else {
        expect not scarce.is_empty()
          and (run.text.ends_with("gone") or run.text.contains("Too few"))
      }
    }
  }
}

fn check_two_years(plans: Plans, page: Page) {
  var player = Player.new()
  player.game = Game { ..Game.new(1, plans), page }
  for _ in 0..2 * 48 {
    player.game.run_week()
    check_reds(edit player)
  }
}

test "red is only for a shortage, on farms that thrive, fail and lose money" {
  unsold = patchwork("barley:8 wheat wild millet hay barley wheat wild millet hay")
  check_two_years(each(hint, monoculture, unsold), each(:field, :graphs))
}

test "red is only for a shortage, under any plan" (plans: Plans) {
  check_two_years(plans, each(:field, :graphs))
}
