import ./calendar
import ./games { rotate_by_hand }
import ./patchworks { hint }
import ./player { Player, right, screen_after, weeks }
import ./screens { row_of }

test "the help fits on the smallest screen, and Enter closes it" {
  screen = screen_after("?")
  expect screen.contains("Grasshoppers ' and mice") and screen.contains("Enter closes this.")
  expect screen_after("?\r") == screen_after("")
}

test "the help stays open through other keys, and ? or Esc closes it" {
  var player = Player.new()
  before = player.press("")
  open = player.press("?")
  expect player.press("r ") == open and open.contains("Enter closes this.")
  expect player.press(each("?", "\x1b")) == before
}

test "the help explains the soil and the mark, and all of its box shows" {
  screen = screen_after("?")
  expect screen.contains("A cut pays by its strip's soil")
    and screen.contains("a ! on the Field page")
  expect screen.contains("╭ Hunters in the Stubble") and screen.contains("╰{"─".repeat(76)}╯")
}

test "the help gives the key for rotation, and its order" {
  expect screen_after("{each("", "o")}?")
    .contains("o    turn rotation on or off: barley, wheat, millet, hay, barley")
}

test "starting again warns if the pages show crops that it won't keep" {
  warning = "Rotation's next crops aren't part of it."
  expect screen_after("o.r").contains(warning)
  expect not screen_after(each("or", ".r")).contains(warning)
}

test "the weeks and the plan stand still behind a dialog" {
  var player = Player.new()
  _ = player.press(" ?5.")
  player.wait(1s)
  expect player.game.farm.weeks_run == 0 and player.game.farm.chosen_plans[0].crop == :wheat

  _ = player.press("\r")
  player.wait(1s)
  expect player.game.farm.weeks_run == 3
}

test "starting again asks first, and replays the same plan the same way" {
  expect screen_after("5{weeks(30)}rn") == screen_after("5{weeks(30)}")
  expect screen_after("{weeks(30)}5ry") == screen_after("5")
  expect screen_after("{weeks(30)}5ry{weeks(30)}") == screen_after("5{weeks(30)}")
}

test "starting again pauses, and keeps the page, the selected strip and the speed" {
  var player = Player.new()
  screen = player.press("{right.repeat(3)}-{weeks(10)}\t\t\t ry")
  expect screen.starts_with("Year 1, before sowing  paused") and screen.contains("Strip 4, week")
  expect row_of(screen, "Grasshoppers").last() == "81"
  expect player.press(" ").starts_with("Year 1, before sowing  ▶ ")
}

test "a win is announced once, and play goes on" {
  var player = Player.new(), announced = List<Size>()
  player.game = Game.new(1, hint)
  for _ in 0..8 * calendar.weeks_in_year {
    player.game.run_week()
    if player.game.farm.is_between_years() { rotate_by_hand(edit player.game) }
    if player.game.dialog is none { continue }

    expect player.press("").contains("You've won!")
    expect player.press("\r").contains("★ Won in")
    announced.push(player.game.farm.weeks_run)
  }

  expect announced == [good_years_to_win * calendar.weeks_in_year]
}
