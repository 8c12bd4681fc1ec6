import ./census { Tally }
import ./farm { monoculture }
import ./games { farm_after_weeks, game_after_weeks }
import ./patchworks { staggered }
import ./player { Player, right, weeks }

// The figure that belongs under a heading, read straight from the census.
fn figure(heading: Str, then: Tally, now: Tally, is_whole_farm: Bool) -> Int {
  (came, went) = if is_whole_farm { (0, 0) } else { (now.came - then.came, now.went - then.went) }
  match heading {
    "Start" => then.count
    "+Born" => now.born - then.born
    "+In" => now.arrived - then.arrived + came
    "-Eaten" => now.eaten_by.sum() - then.eaten_by.sum()
    "-Unfed" => now.starved - then.starved
    "-Cold" => now.exposed - then.exposed
    "-Age" => now.aged - then.aged
    "-Out" => now.departed - then.departed + went
    "=Now" => now.count
    else => panic("there's no column {heading}")
  }
}

test "every figure is under its own cause, beside its species, for the weeks in its title" {
  weeks_run = each(1, 16, 40, 48, 49, 90)
  var current = game_after_weeks(1, staggered, weeks_run), frame = Frame.new((80, 21))
  current.selected = 3
  draw(edit frame, current)
  page = frame.text()
  lines = page.lines()

  week_ago = farm_after_weeks(1, staggered, weeks_run - 1).census
  at_sowing = farm_after_weeks(1, staggered, (weeks_run - 1) / 48 * 48).census
  for (title, earlier, first, end) in [
    ("Strip 4, week", week_ago, 3, 4),
    ("Strip 4, year", at_sowing, 3, 4),
    ("Whole farm, year", at_sowing, 0, 10),
  ] {
    top = lines.find_where(line => line.starts_with(title)) else panic("there's no {title}")
    columns = lines[top].trim_prefix(title).words().list()
    expect columns.size == 9
    for at, kind in Species.all {
      then = earlier.of(kind).tallies
      now = current.farm.census.of(kind).tallies
      var expected = "{kind.title}"
      for heading in columns {
        var sum = 0
        for place in first..end {
          sum += figure(heading, then[place], now[place], end - first > 1)
        }

        expected.add(" {sum}")
      }

      expect lines[top + 1 + at].words().list().join(" ") == expected
    }
  }
}

test "every row of the ledger adds up, from the counts that were on the farm" {
  weeks_run = each(1, 21, 48, 49, 70)
  var player = Player.new()
  screen = player.press("{right}\t\t\t{weeks(weeks_run)}")
  rows = screen.lines()
    .map(line => line.words().filter_map(word => word.to_int()))
    .filter(row => row.size == 9)
  expect rows.size == 15
  for row in rows {
    expect row[..3].sum() - row[3..8].sum() == row[8] and row.all(amount => amount >= 0)
  }

  week_ago = farm_after_weeks(1, monoculture, weeks_run - 1).census.of(:mouse)
  at_sowing = farm_after_weeks(1, monoculture, (weeks_run - 1) / 48 * 48).census.of(:mouse)
  now = player.game.farm.census.of(:mouse)
  expect [rows[1][0], rows[6][0], rows[11][0]]
    == [week_ago.count(1), at_sowing.count(1), at_sowing.total()]
  expect [rows[1][8], rows[6][8], rows[11][8]] == [now.count(1), now.count(1), now.total()]
}
