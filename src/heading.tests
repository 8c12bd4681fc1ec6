import ./books { Year }
import ./games { on_record, replan, run_rotating_by_hand, run_years }
import ./patchworks { hint, patchwork }
import ./player { Player }

const good = Year { sales: 6000, costs: 4500, fewest: [50, 9, 5] }
const bad = Year { ..good, sales: 4000, fewest: [50, 2, 5] }

test "the goal counts the good years since the last bad one" {
  expect goal(on_record([])) == "Goal ○○○○○"
    and goal(on_record([good, bad, good, good])) == "Goal ●●○○○"
  expect goal(on_record([bad, good, good, good, good, good, bad])) == "★ Won in 6"
}

test "the heading fits the smallest screen after a late win, and after a century" {
  var player = Player.new()
  replan(edit player.game.farm, patchwork("hay wild ".repeat(5)))
  run_years(edit player.game, 10)
  run_rotating_by_hand(edit player.game, hint, 89)

  pages = "Field Plan Graphs Ledger Years Soil"
  expect player.press("\r").lines()[0] == "Year 99, Winter week 12  paused ★ Won in 16  {pages}"

  run_years(edit player.game, 1)
  expect player.press("").lines()[0] == "Year 100, Win 12  paused        ★ Won in 16  {pages}"
  expect player.resize((81, 24)).starts_with("Year 100, Winter week 12  paused ★")
}
