// The game under "A first game" in README.md.
import ./player { Player }

const readme: Str = embed "../README.md"

test "README.md's first game runs as it's shown" {
  var player = Player.new()
  _ = player.press(" ")
  player.wait(15s)
  year_end = player.press("")
  news = year_end.lines()[22]
  expect readme.contains("tmp/main --seed {player.game.seed}\n")
    and readme.contains("\n    {news}\n")

  years_page = player.press("\t".repeat(4))
  rows = years_page.lines()[3..5]
  expect readme.contains("\n    {rows[0]}\n    {rows[1]}\n")
  expect player.press("ry").starts_with("Year 1, before sowing")
}
