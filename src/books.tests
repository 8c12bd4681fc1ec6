const just_safe: [Size; 3] = [Hunter.lizard.safe, Hunter.kestrel.safe, Hunter.secretary.safe]
const good = Year { sales: 101, costs: 100, fewest: just_safe }
const bad = Year { ..good, sales: 100 }

test "a good year pays and keeps every hunter" {
  expect good.is_good() and not bad.is_good()

  var one_short = good
  one_short.fewest[each(0..3)] -= 1
  expect one_short.pays() and not one_short.is_good()
}

test "a bad year starts the run again" {
  expect good_run([]) == 0 and good_run([good, good]) == 2
  expect good_run([good, bad]) == 0 and good_run([good, bad, good]) == 1
}

test "five good years in a row win, and a later bad one doesn't undo that" {
  expect year_of_win([]) is none
  expect year_of_win([good, good, good, good, bad, good]) is none
  expect year_of_win([bad, good, good, good, good, good]) == 6
  expect year_of_win([good, good, good, good, good, good, bad]) == 5
}
