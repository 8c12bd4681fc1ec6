import ./calendar { weeks_in_year }
import ./crops { Plan }
import ./player { down, screen_after, up, weeks }
import ./steps { Steps, for_each_step }

test "the selected strip is described, with a crop that's waiting to be sown" {
  expect screen_after(down)
    .contains("Strip 1: cover 0%, pests ate 0%. Its cut is worth up to $800.")
  expect screen_after(down.repeat(4)).contains("Its cut is worth up to $200.")
  expect screen_after(".5")
    .contains("Strip 1: wild from the next sowing. Until then wheat, cut Sum 9.")
  expect screen_after("5").contains("Strip 1: cover 66%. It will earn nothing.")
}

test "ripe wheat whose date is moved into the past is still worth its price" {
  screen = screen_after(weeks(20) + down.repeat(5))
  expect screen.contains("is worth up to $1,000.")
}

test "a strip that has been cut is described with the week of that cut, wherever its date goes" {
  screen = screen_after(weeks(21) + up.repeat(3) + "5")
  expect screen.contains("Until then wheat, cut Sum 9.")
}

test "a wild strip that's given a date in winter speaks of next year" {
  screen = screen_after("5" + weeks(40) + down)
  expect screen.contains("Next year it will earn nothing.")
}

// The line is judged by running the farm on, and seeing what becomes of the strip.
test "whatever the player has done, what a strip's line says of its cut comes true" (
  first: Plan,
  steps: Steps,
) {
  is_field_page = each(true, false)
  for_each_step(first, steps, current => {
    line = describe_selected(Game { ..current, page: if is_field_page { :field } else { :plan } })
    expect line.size < 80

    var land = copy current.farm
    now = land.weeks_run
    is_autumn_over = now % weeks_in_year >= 36 or (now > 0 and now % weeks_in_year == 0)
    is_harvest_over = land.strips[0].cut_done is not none or is_autumn_over
    while land.weeks_run == 0 or not land.is_between_years() { land.run_week() }

    // The Field page names a crop that rotation will sow only once the harvest is over.
    var sown = copy land
    sown.run_week()
    next = if now == 0 or (is_field_page and not is_harvest_over) {
      land.chosen_plans[0]
    } else {
      sown.chosen_plans[0]
    }

    if next.crop != land.strips[0].crop {
      date = land.strips[0].cut_done.map(week => calendar.short_name(week)) else "never"
      expect line.contains("{next.crop.name} from the next sowing.")
      expect line.ends_with("Until then {land.strips[0].crop.name}, cut {date}.")
      return
    }

    if is_harvest_over {
      for _ in 0..weeks_in_year { land.run_week() }
    }

    ground = land.strips[0]
    worth = ground.cut_done.map(week => ground.crop.worth_in(week) * ground.soil / 100) else 0
    expect line.ends_with(if worth == 0 { "earn nothing." } else { "up to {paint.money(worth)}." })
    expect line.contains("Next year") == is_harvest_over
    expect line.contains("next week")
      == (not is_harvest_over and ground.cut_done == now % weeks_in_year)
  })
}
