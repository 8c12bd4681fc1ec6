import ./farm { monoculture }
import ./patchworks { after_weeks, staggered }

fn drawn(land: Farm, size: (Int, Int) = (80, 6)) -> Text {
  var frame = Frame.new(size)
  draw(edit frame, land)
  frame.text()
}

test "wheat stands until it's cut, and then its mice are in plain sight" {
  standing = drawn(after_weeks(1, monoculture, 20))
  cut = drawn(after_weeks(1, monoculture, 21))
  expect standing.contains("¥") and not standing.contains("╷")
  expect cut.contains("╷") and not cut.contains("¥")
  expect cut.count("•") > standing.count("•")
}

test "given room, every bird is drawn" {
  land = after_weeks(1, monoculture, 21)
  picture = drawn(land, (210, 20))
  expect picture.count("\\v/") + picture.count("-v-") == land.census.of(:kestrel).total()
  expect picture.count("=o>") == land.census.of(:secretary).total()
}

test "any week can be drawn at any size" (weeks: u8, columns: u8, rows: u8) {
  expect drawn(after_weeks(1, staggered, weeks), (columns, rows)).lines().size <= rows
}
