// Games that follow "If you're stuck" in README.md, as it's worded there.
import ./books { year_of_win }
import ./crops { Crop }
import ./player { Player, right }

const readme: Str = embed "../README.md"

fn advice() -> Str {
  (_, some(rest)) = readme.cut_text("If you're stuck") else panic("README.md has no hint")
  rest.cut_text("\n\n").0
}

// The list of crops, which ends at "from left to right".
fn advised_crops() -> List<Crop> {
  advice()
    .cut_text("from left to right").0
    .words()
    .filter_map(word => Crop.from_name(word.trim_suffix(",")))
}

// How many years all wild a game that's under way is told to have first.
fn advised_wild_years() -> Size {
  if advice().contains("two years all wild") { 2 } else { 0 }
}

// Each year ends with Enter, in case it has won the game.
fn years(count: Size) -> Text { "{".".repeat(48)}\r".repeat(count) }

test "a player who is stuck after year 1 wins by the hint" {
  var player = Player.new()
  _ = player.press(years(1))
  if advised_wild_years() > 0 {
    _ = player.press("5{right}".repeat(10) + years(advised_wild_years()))
  }

  for crop in advised_crops() { _ = player.press("{Int(crop) + 1}{right}") }
  _ = player.press("o{years(20)}")
  expect year_of_win(player.game.farm.finished_years) == 9
}
