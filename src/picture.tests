import ./farm { monoculture }
import ./games { farm_after_weeks }
import ./patchworks { patchwork, staggered }
import ./strip { strip_count }
import ./strip_columns { label_width }
import ./weeks { not_hidden }

fn drawn(land: Farm, size: (Int, Int) = (80, 6)) -> Text {
  var frame = Frame.new(size)
  draw(edit frame, land)
  frame.text()
}

test "wheat stands until it's cut, and then its mice are in plain sight" {
  standing = drawn(farm_after_weeks(1, monoculture, 20))
  cut = drawn(farm_after_weeks(1, monoculture, 21))
  expect standing.contains("¥") and not standing.contains("╷")
  expect cut.contains("╷") and not cut.contains("¥")
  expect cut.count("•") > standing.count("•")
}

test "given room, every bird is drawn" {
  land = farm_after_weeks(1, monoculture, 21)
  picture = drawn(land, (210, 20))
  expect picture.count("\\v/") + picture.count("-v-") == land.census.of(:kestrel).total()
  expect picture.count("=o>") == land.census.of(:secretary).total()
}

test "any week can be drawn at any size" (weeks: u8, columns: u8, rows: u8) {
  expect drawn(farm_after_weeks(1, staggered, weeks), (columns, rows)).lines().size <= rows
}

// The part of a picture that's over one strip.
fn over(picture: Str, place: Place, width: Size) -> Text {
  left = label_width + place * width
  var part = ""
  for line in picture.lines() {
    for char in line.pad_end(left + width).char_list()[left..left + width] { part.push_char(char) }
  }

  part
}

// There are no wild strips here, since their plants can spell a kestrel.
test "each bird is drawn over its own strip" {
  land = farm_after_weeks(1, patchwork("barley millet wheat barley:17 millet"), each(10, 15, 20))
  picture = drawn(land, (label_width + 10 * 60, 8))
  for place in 0..strip_count {
    part = over(picture, place, 60)
    expect part.count("\\v/") + part.count("-v-") == land.census.of(:kestrel).count(place)
    expect part.count("=o>") == land.census.of(:secretary).count(place)
  }
}

test "a strip has marks for the prey that its cover doesn't hide, and for no more" {
  land = farm_after_weeks(1, staggered, each(10, 15, 20, 30, 44))
  picture = drawn(land, (label_width + 10 * 200, 8))
  for place, ground in land.strips {
    for (kind, mark, per_mark) in [
      (Species.grasshopper, "'", 150),
      (:lizard, "~", 8),
      (:mouse, "•", 6),
    ] {
      marks = (not_hidden(land.census.of(kind).count(place), ground) + per_mark / 2) / per_mark
      expect marks_for(land, kind, place, per_mark) == marks

      // Marks are scattered, so one can land on another.
      expect marks / 2 <= over(picture, place, 200).count(mark) <= marks
    }
  }
}
