// Games with the key that rotates the crops.
import ./crops { Plan }
import ./farm { Farm, Plans }
import ./game { Game, Page }
import ./games { accounts_of, grown, harvests, replan, rotate_by_hand }
import ./player { Player, down, right, screen_after, up, weeks, years }
import ./strip { Place, strip_count }

fn farm_after(keys: Str) -> Farm {
  var player = Player.new()
  _ = player.press(keys)
  player.game.farm
}

fn sales(land: Farm) -> List<Size> { accounts_of(land).map(year => year.sales) }

test "every sowing but the first takes the next crop" {
  land = farm_after("o{years(5)}")
  for place in 0..strip_count { expect grown(land, place) == "wheat millet hay barley wheat" }
  expect sales(land) == [7603, 3890, 2241, 4549, 3996]
}

test "a different crop is sown as it was planned, and the rotation goes on from there" {
  land = farm_after("o.1{up}{up}{right}5{weeks(143)}")
  expect grown(land, 0) == "wheat barley wheat"
  expect harvests(land, 0) == ["Sum 9 for 767", "Sum 5 for 533", "Sum 9 for 328"]
  expect grown(land, 1) == "wheat wild wild" and grown(land, 2) == "wheat millet hay"
}

test "with rotation off for one sowing, the same crop is sown again" {
  land = farm_after("o{years(1)}".repeat(3))
  for place in 0..strip_count { expect grown(land, place) == "wheat wheat millet" }
  expect sales(land)[1..] == [4467, 2601]
}

test "starting again keeps rotation on, and the crops that it has sown" {
  land = farm_after("o{weeks(49)}ry{years(2)}")
  for place in 0..strip_count { expect grown(land, place) == "millet hay" }
  expect land.is_rotating and sales(land) == [7965, 2934]
}

test "starting again leaves rotation off, and takes no crop that it hadn't sown yet" {
  expect not farm_after("o{weeks(49)}ory").is_rotating
  expect grown(farm_after("o{weeks(each(1, 30, 48))}ry."), 0) == "wheat"
}

test "choosing the standing crop again, or a date for it, doesn't stop the rotation" {
  before = each(4, 48)
  keys = each("2", "12", "32", "o{up}o", "o{down}o")
  land = farm_after("o{weeks(before)}{keys}{weeks(49 - before)}")
  expect land.chosen_plans[0] == Plan { crop: :millet, cut: 27 }
    and grown(land, 0) == "wheat millet"
}

test "the crop that would come next anyway can be chosen, and given a date" {
  land = farm_after("o{years(1)}{each("3", "")}{up}.")
  expect land.standing_plan(0) == Plan { crop: :millet, cut: 28 }
}

test "a wild strip keeps its date for mowing" {
  land = farm_after("o5{down}{years(2)}")
  expect grown(land, 0) == "wild wild" and harvests(land, 0) == ["Aut 12 for 0", "Aut 12 for 0"]
}

test "a crop that's never cut rotates too, and the next one is cut" {
  land = farm_after("o{up.repeat(16)}{years(2)}")
  expect harvests(land, 0)[0] == "never" and harvests(land, 0)[1].starts_with("Aut 4")
}

test "o works on every page, but not behind a dialog" {
  page = "\t".repeat(each(0..Page.all.size))
  expect farm_after("{page}o").is_rotating and not farm_after(page).is_rotating
  expect not farm_after("{page}{each("?", "r")}o").is_rotating
}

test "pressing o twice changes nothing, unless an arrow between chooses rotation's crop" {
  weeks_run = each(0, 4, 48, 50)
  before = "{up}{weeks(weeks_run)}"
  between = each("", "{up}{up}", "3{down}", "32")
  chosen = if weeks_run == 48 and between.starts_with(up) { "3" } else { "" }
  expect screen_after("{before}o{between}o{years(2)}")
    == screen_after("{before}{chosen}{between}{years(2)}")
}

test "the game still pauses at each year's end" {
  var player = Player.new()
  _ = player.press("o++ ")
  player.wait(4s)
  expect player.press(" ").contains("Year 1, Winter week 12")
  player.wait(4s)
  expect player.press("").contains("Year 2, Winter week 12  paused")
}

type Change = replan(Place, Plan) | move_date(Place) | toggle

fn Change.apply(self, edit land: Farm) {
  match self {
    :replan(place, plan) => land.set_plan(place, plan)
    :move_date(place) => land.set_plan(place, land.chosen_plans[place].moved(:earlier))
    :toggle => {}
  }
}

test "whatever is planned and when, rotation gives the game that choosing by hand does" (
  seed: u32,
  plans: Plans,
  changes: List<Change>,
) {
  var by_key = Game.new(seed, plans), by_hand = Game.new(seed, plans), is_on = true
  by_key.toggle_rotation()
  for week in 0..5 * 48 {
    if week % 6 == 0 and changes.size > 0 {
      change = changes[week / 6 % changes.size]
      change.apply(edit by_key.farm)
      change.apply(edit by_hand.farm)
      if change is :toggle {
        by_key.toggle_rotation()
        is_on = not is_on
      }
    }

    if is_on and week > 0 and week % 48 == 0 { rotate_by_hand(edit by_hand) }
    by_key.run_week()
    by_hand.run_week()
    expect by_key.farm.census == by_hand.farm.census and by_key.farm.strips == by_hand.farm.strips
    expect by_key.farm.year == by_hand.farm.year
      and by_key.farm.chosen_plans == by_hand.farm.chosen_plans
  }
}
