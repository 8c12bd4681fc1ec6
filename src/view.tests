import ./game { Page }
import ./player { Player, screen_after, weeks }
import ./screens { crop_and_date }

test "the game opens paused, on ten strips of wheat" {
  screen = screen_after("")
  expect screen.contains("Year 1, before sowing  paused")
  for place in 0..10 { expect crop_and_date(screen, :field, place) == "Wheat Sum 9" }
}

test "any keys can be pressed in a window of any size" (choices: List<u8>, columns: u8, rows: u8) {
  var player = Player.new((columns, rows / 4))
  _ = player.frame()
  for choice in choices.first_items(40) {
    events = player.session.active_events()
    player.session.send_event(events[choice % events.size])
    player.session.advance(300ms)
    expect player.frame().rows == rows / 4
  }
}

test "no page is cut short on the smallest screen" {
  screen = screen_after(weeks(each(0, 70, 10 * 48)) + "\t".repeat(each(0..Page.all.size)))
  expect not screen.contains("…") and screen.contains("q quit")
}

test "every page says that rotation is on, and keeps all of its keys on the smallest screen" {
  (space, action) = each(("", "run"), (" ", "pause"))
  var player = Player.new()
  off = player.press(weeks(each(0, 70, 10 * 48)) + "\t".repeat(each(0..Page.all.size)) + space)
  on = player.press("o")
  expect not off.contains("Rotation") and not on.contains("…")
  expect on.lines()[23].ends_with("cut Space {action} +- speed Tab page ? help q quit Rotation on")
  expect player.press("o") == off
}
