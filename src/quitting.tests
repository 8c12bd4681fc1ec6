// Once there's a game to lose, q asks before it quits.
import ./books { good_years_to_win }
import ./calendar
import ./game { Dialog, Game, Page }
import ./patchworks { hint }
import ./player { Player, other_keys, screen_after, weeks }

test "before the first week, q quits at once, even from a dialog" {
  var player = Player.new()
  _ = player.press(each("q", "?q", "rq", ".ryq"))
  expect player.session.has_quit()
}

test "after the first week, q asks, in place of any dialog, and y quits" {
  var player = Player.new()
  asking = player.press(".q")
  expect not player.session.has_quit() and asking.contains("Quit the game?")
  expect player.press("q \r") == asking and not player.session.has_quit()

  farm = player.press("n")
  expect farm.contains("Year 1, Spring week 1  paused") and farm == screen_after(".")
  expect player.press("?q") == asking and not player.session.has_quit()

  _ = player.press("y")
  expect player.session.has_quit()
}

test "no week runs while q asks, and n or Esc goes back to the farm as it was" {
  (space, weeks_later) = each(("", 1), (" ", 4))
  var player = Player.new()
  farm = player.press(".{space}")
  asking = player.press("{each("", "?", "r")}q")
  player.wait(10s)
  expect player.press("") == asking and player.press(each("n", "\x1b")) == farm

  player.wait(1s)
  expect player.game.farm.weeks_run == weeks_later
}

test "a week that falls due with the q can't put a win in place of the question" {
  var player = Player.new()
  player.game = Game.new(1, hint)
  _ = player.press("o{weeks(good_years_to_win * calendar.weeks_in_year - 1)} ")
  player.session.advance(300ms)
  expect player.press("q").contains("Quit the game?")
}

test "once a week has run, no key but Ctrl-C ends the game, unless it's a y to the question" {
  set_time_limit(120s)
  var before = Player.new()
  _ = before.press(".{each("", " ")}{"\t".repeat(each(0..Page.all.size))}")
  before.game.dialog = each([none] + Dialog.all.map(dialog => some(dialog)))
  is_asking = before.press("").contains("Quit the game?")
  for key in ["q"] + other_keys() {
    var player = Player { ..Player.new(), game: before.game }
    _ = player.press(key)
    expect player.session.has_quit() == (is_asking and key == "y")
  }
}
