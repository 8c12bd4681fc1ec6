test "wheat ripens over five weeks, and then sheds slowly" {
  weeks: List<Week> = [0, 15, 16, 19, 20, 21, 35]
  expect weeks.map(week => Crop.wheat.ripeness(week)) == [0, 0, 20, 80, 100, 98, 70]
}

test "every crop is worthless until four weeks before it's ripe, and then sheds 2% a week" {
  crop = each(Crop.all)
  for week in 0..calendar.weeks_in_year {
    expect (crop.ripeness(week) > 0) == (week >= crop.ripens - 4)
    if week > crop.ripens { expect crop.ripeness(week) == crop.ripeness(week - 1) - 2 }
  }
}

test "the usual plan cuts a crop at its best, and leaves a wild strip alone" {
  crop = each(Crop.all)
  match Plan.usual(crop).cut {
    some(week) => expect crop.ripeness(week) == 100
    none => expect crop is :wild
  }
}

test "a cut moves by a week, and past the last week it's never" {
  expect Plan.usual(:wheat).moved(:later).cut == 21 and Plan.usual(:wheat).moved(:earlier).cut == 19

  first = Plan { crop: :hay, cut: first_cut_week }
  last = Plan { crop: :hay, cut: last_cut_week }
  uncut = Plan { crop: :hay, cut: none }
  expect first.moved(:earlier) == first
  expect last.moved(:later) == uncut
    and uncut.moved(:later) == uncut
    and uncut.moved(:earlier) == last
}
