import ./games { on_record }

const just_safe: [Size; 3] = [Hunter.lizard.safe, Hunter.kestrel.safe, Hunter.secretary.safe]
const good = Year { sales: 101, costs: 100, fewest: just_safe }
const bad = Year { ..good, sales: 100 }

test "a good year pays and keeps every hunter" {
  expect good.is_good() and not bad.is_good()

  var one_short = good
  one_short.fewest[each(0..3)] -= 1
  expect one_short.pays() and not one_short.is_good()
}

test "a bad year starts the run again" {
  expect good_run(on_record([])) == 0 and good_run(on_record([good, good])) == 2
  expect good_run(on_record([good, bad])) == 0 and good_run(on_record([good, bad, good])) == 1
}

test "five good years in a row win, and a later bad one doesn't undo that" {
  expect year_of_win(on_record([])) is none
  expect year_of_win(on_record([good, good, good, good, bad, good])) is none
  expect year_of_win(on_record([bad, good, good, good, good, good])) == 6
  expect year_of_win(on_record([good, good, good, good, good, good, bad])) == 5
}

test "the safe numbers are 40 lizards, 8 kestrels and 4 secretary birds" {
  expect just_safe == [40, 8, 4]
}

test "over any twelve years, the win comes with the first five good ones in a row" {
  for pattern in 0..1 << 12 {
    years = List.filled_by(12, at => if ((pattern >> at) & 1) == 1 { good } else { bad })
    var run = 0, won: Int? = none
    for at, year in years {
      run = if year == good { run + 1 } else { 0 }
      if run == 5 and won is none { won = at + 1 }
    }

    expect year_of_win(on_record(years)) == won and good_run(on_record(years)) == run
  }
}
