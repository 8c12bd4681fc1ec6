// The years so far.
part of farm

pub fn Farm.years_sown(self) -> Size { @weeks_run.ceil_div(weeks_in_year) }

// The strips as a year left them, or as they stand if it's under way. The first year is 0.
pub fn Farm.strips_in(self, year: Size) -> [Strip; strip_count] {
  require year < @years_sown()
  claim result.sum(ground => ground.earned())
    == if year < @finished_years.size { @finished_years[year].accounts.sales } else { @year.sales }

  if year < @finished_years.size { @finished_years[year].strips } else { @strips }
}
