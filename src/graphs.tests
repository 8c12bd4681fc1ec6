import ./farm { Plans, monoculture }
import ./games { game_after_weeks }
import ./patchworks { patchwork }
import ./player { Player }

fn drawn(weeks_run: Size, size: (Int, Int), weeks: Size) -> List<Text> {
  var frame = Frame.new(size)
  draw(edit frame, game_after_weeks(1, monoculture, weeks_run), weeks)
  frame.text().lines().map(line => "{line}")
}

test "the grasshoppers peak just before the cut that's marked, and crash after it" {
  lines = drawn(47, (58, 7), 48)
  cut = lines[6].char_list().find('▲') else panic("no cut is marked")
  hoppers = lines[1].char_list()
  expect cut == label_width + 21 and lines[6].count("▲") == 1
  expect hoppers[cut - 1] == '▇' and hoppers[cut + 12] == '▁'
}

test "a species that has died out is crossed, and the years are numbered" {
  lines = drawn(3 * weeks_in_year + 20, (80, 22), 280)
  expect lines[20].contains("×××") and not lines[4].contains("×")
  expect ["Y1", "Y2", "Y3", "Y4"].all(year => lines[21].contains(year))
}

test "a game that's older than its history still fills the graph" {
  lines = drawn(history.weeks_kept + 50, (80, 7), history.weeks_kept)
  expect lines[1].trim_end().char_count() == 80
}

test "any game can be graphed at any size" (weeks_run: u8, columns: u8, rows: u8, weeks: u8) {
  expect drawn(weeks_run, (columns, rows), weeks).size <= rows
}

test "a year isn't numbered until it has begun" {
  expect not drawn(48, (80, 7), 70)[6].contains("Y2") and drawn(49, (80, 7), 70)[6].contains("Y2")
}

// The runs of a one-row graph of kestrels, with a column for each list of weekly counts.
fn kestrel_graph(counts: [List<Size>]) -> List<tui.Run> {
  var frame = Frame.new((label_width + counts.size, 1))
  weeks = counts.map(column => column.map(count => Sample { counts: [0, 0, 0, count, 0] }))
  var columns = List<Column>()
  for samples in weeks { columns.push(Column { first_week: 0, samples }) }
  draw_species(edit frame, 0, 1, :kestrel, columns)
  frame.runs()[0]
}

test "a column shows its weeks' highest count, and is red if any of them was below the safe number" {
  runs = kestrel_graph([[8, 70], [7, 40], [8, 8], [0, 0]])
  expect runs.map(run => run.text).join("").ends_with("▇▄▁×")
  expect runs.filter(run => run.style == ink(paint.bad)).map(run => run.text) == ["▄", "×"]
}

test "a year's number isn't cut short by a cut's mark, or by the edge of the graph" {
  current = game_after_weeks(1, patchwork("hay"), 11 * weeks_in_year + 2)
  var frame = Frame.new((29, 7))
  draw(edit frame, current, 2 * weeks_in_year)

  // These weeks are in years 10 to 12.
  axis = frame.text().lines()[6].replace("▲", " ").replace("─", " ")
  expect not axis.words().has("Y1")
}

// Every cut is marked, each number is whole and right, and one is left out only for want of room.
fn check_axis(columns: [Column], width: Size) {
  var frame = Frame.new((label_width + width, 1))
  draw_axis(edit frame, 0, columns)
  axis = frame.text().lines()[0].char_list()[label_width..]
  for at, column in columns {
    expect (axis[at] == '▲') == column.samples.any(sample => sample.strips_cut > 0)

    var name = ""
    for weeks_run in column.first_week..column.first_week + column.samples.size {
      if weeks_run % 48 == 1 { name = "Y{weeks_run / 48 + 1}" }
    }

    end = at + name.size
    has_room = not name.is_empty() and end <= width and not axis[at..end].has('▲')
    expect (axis[at] == 'Y') == has_room
    if has_room { expect axis[at..end] == name.char_list() }
    if axis[at] is '0'..='9' { expect at > 0 and axis[at - 1] is 'Y' | '0'..='9' }
  }
}

test "under any plan and at any scale, the axis has the real cuts and years" (plans: Plans) {
  var current = Game.new(1, plans)
  for week in 0..12 * weeks_in_year {
    current.run_week()
    weeks_each = 1 + week % 5
    check_axis(columns_of(current, 19, weeks_each), 19)
  }
}

test "the page says how many weeks it shows at its width" {
  (columns, span) = each((80, "last 280 weeks"), (160, "last 150 weeks"))
  var player = Player.new((columns, 24))
  expect player.press("\t\t").contains(span)
}
