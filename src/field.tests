import ./player { down, screen_after, up }

test "ripe wheat whose date is moved into the past is still worth its price" {
  screen = screen_after(".".repeat(20) + down.repeat(5))
  expect screen.contains("is worth up to $1,000.")
}

test "a strip that has been cut is described with the week of that cut, wherever its date goes" {
  screen = screen_after(".".repeat(21) + up.repeat(3) + "5")
  expect screen.contains("Until then wheat, cut Sum 9.")
}
