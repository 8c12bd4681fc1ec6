import ./games { on_record }
import ./player { Player, years }
import ./screens { color_of, row_of }

const good = Year { sales: 6000, costs: 4500, lost_to_pests: 900, fewest: [50, 9, 5] }
const bad = Year { ..good, sales: 4000, fewest: [50, 2, 5] }

fn drawn(accounts: [Year]) -> Text {
  var frame = Frame.new((80, 21))
  draw(edit frame, on_record(accounts))
  frame.text()
}

test "each year has a row, under the total" {
  page = drawn([good, bad])
  expect page.contains("Profit so far: $1,000")
  expect row_of(page, "1 ").join(" ") == "1 $6,000 $4,500 $900 $1,500 50/40 9/8 5/4 good"
  expect row_of(page, "2 ").join(" ") == "2 $4,000 $4,500 $900 -$500 50/40 2/8 5/4"
}

test "a long game shows its latest years" {
  page = drawn(List.filled(100, good))
  expect page.count("good") == 18 and row_of(page, "100 ").size == 9
}

test "what a year achieved is green, and what spoiled it is red" {
  var player = Player.new()
  expect player.press("\t".repeat(4)).contains("No year has ended yet.")
  expect player.press(years(2)).contains("Profit so far: $2,470")

  frame = player.frame()
  expect color_of(frame, "1 ", "$2,803") == "green" and color_of(frame, "2 ", "-$333") == "red"
  for fewest in ["20/40", "1/8", "0/4"] { expect color_of(frame, "1 ", fewest) == "red" }
}
