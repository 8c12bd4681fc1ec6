// The line about the selected strip, which the Field, Plan and Soil pages all show.
import ./calendar
import ./farm { Farm }
import ./game { Game }
import ./paint
import ./strip { Place }

// The strip as it stands now, and its next cut. If the page shows another crop there, the line says
// what's standing until then.
pub fn describe_selected(game: Game) -> Text {
  plan = game.shown_plan(game.selected)
  ground = game.farm.strips[game.selected]
  name = "Strip {game.selected + 1}"
  if plan.crop != ground.crop {
    date = game.farm.cut_done_or_coming(game.selected).map(week => calendar.short_name(week))
      else "never"
    return "{name}: {plan.crop.name} from the next sowing. Until then {ground.crop.name}, cut {date}."
  }

  damage = if ground.crop.price > 0 { ", pests ate {ground.percent_eaten()}%" } else { "" }
  "{name}: cover {ground.cover}%{damage}. {describe_next_cut(game.farm, game.selected)}."
}

fn describe_next_cut(land: Farm, place: Place) -> Text {
  if land.is_harvest_over(place) {
    return "Next year it {describe_worth(land.next_worth(place))}"
  }

  week = land.cut_done_or_coming(place) else return "It will earn nothing"
  cut = if week == land.next_week() { "Its cut next week" } else { "Its cut" }
  "{cut} {describe_worth(land.strips[place].worth_in(week))}"
}

fn describe_worth(worth: Size) -> Text {
  if worth == 0 { "will earn nothing" } else { "is worth up to {paint.money(worth)}" }
}
