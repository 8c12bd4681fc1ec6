import ./calendar { weeks_in_year }
import ./crops { Plan }
import ./player { down, screen_after, up }
import ./steps { Steps, for_each_step }

test "ripe wheat whose date is moved into the past is still worth its price" {
  screen = screen_after(".".repeat(20) + down.repeat(5))
  expect screen.contains("is worth up to $1,000.")
}

test "a strip that has been cut is described with the week of that cut, wherever its date goes" {
  screen = screen_after(".".repeat(21) + up.repeat(3) + "5")
  expect screen.contains("Until then wheat, cut Sum 9.")
}

test "a wild strip that's given a date in winter speaks of next year" {
  screen = screen_after("5" + ".".repeat(40) + down)
  expect screen.contains("Next year it will earn nothing.")
}

// The line is judged by running the farm on, and seeing what becomes of the strip.
test "whatever the player has done, what a strip's line says of its cut comes true" (
  first: Plan,
  steps: Steps,
) {
  for_each_step(first, steps, current => {
    line = describe_selected(current)
    expect line.size < 80

    var land = copy current.farm
    now = land.weeks_run
    is_autumn_over = now % weeks_in_year >= 36 or (now > 0 and now % weeks_in_year == 0)
    is_harvest_over = land.strips[0].cut_in is not none or is_autumn_over
    while land.weeks_run == 0 or not land.is_between_years() { land.run_week() }

    if land.plans[0].crop != land.strips[0].crop {
      date = land.strips[0].cut_in.map(week => calendar.short_name(week)) else "never"
      expect line.ends_with("Until then {land.strips[0].crop.name}, cut {date}.")
      return
    }

    if is_harvest_over {
      for _ in 0..weeks_in_year { land.run_week() }
    }

    ground = land.strips[0]
    worth = ground.cut_in.map(week => ground.crop.worth_in(week) * ground.soil / 100) else 0
    expect line.ends_with(if worth == 0 { "earn nothing." } else { "up to {paint.money(worth)}." })
    expect line.contains("Next year") == is_harvest_over
    expect line.contains("next week")
      == (not is_harvest_over and ground.cut_in == now % weeks_in_year)
  })
}
