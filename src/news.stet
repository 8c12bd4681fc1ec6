// The line of news at the foot of every page.
import ./farm { Farm }
import ./hunters { Hunter }
import ./paint { money, plain }

// One line about the year so far, and its color.
pub fn latest(land: Farm) -> (Text, u8) {
  if land.weeks_run == 0 {
    return (
      "Plan the strips, and press Space to sow. Press ? to see how the farm works.",
      paint.warning,
    )
  }

  year = land.year
  lost = Hunter.all
    .filter(hunter => not year.keeps(hunter))
    .map(hunter => hunter.species.title.lower_ascii())
  shortage = if lost.is_empty() { "" } else { " Too few {lost.join(", ")}." }
  if not land.is_between_years() {
    return (
      "Sales {money(year.sales)}, costs {money(year.costs)}.{shortage}",
      if lost.is_empty() { plain } else { paint.bad },
    )
  }

  outcome = "Year {land.finished_years.size} {if year.profit() < 0 { "lost" } else { "made" }} {money(year.profit().abs())}"
  if year.is_good() {
    return ("{outcome}, and kept its hunters. Space sows.", paint.good)
  }

  ("{outcome}.{shortage} Space sows.", if lost.is_empty() { paint.warning } else { paint.bad })
}
