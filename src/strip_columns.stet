// The layout that the picture and the Field and Soil pages share: labels on the left, and then a
// column for each strip.
import extra/tui { Frame, Style }
import ./paint { backdrop, centered, faint, highlight, ink }
import ./strip { Place, strip_count }

pub const label_width = 10

pub fn strip_width(frame: Frame) -> Size { max(frame.columns - label_width, 0) / strip_count }

pub fn strip_left(frame: Frame, place: Place) -> Size { label_width + place * strip_width(frame) }

// The selected strip's column is shaded.
pub fn background_of(place: Place, selected: Place) -> u8 {
  if place == selected { highlight } else { backdrop }
}

// `cell` gives a strip's text and its color. In a heading, the selection is reversed as well as
// shaded, so that it shows with no colors.
pub fn draw_row(
  edit frame: Frame,
  row: Size,
  label: Str,
  selected: Place,
  cell: fn(Place) -> (Text, u8),
  label_color: u8 = faint,
  is_heading: Bool = false,
  bold: Bool = false,
) {
  frame.put(0, row, label, ink(label_color))
  width = strip_width(frame)
  for place in 0..strip_count {
    (text, color) = cell(place)
    style = Style {
      ..ink(color, background_of(place, selected), bold),
      reverse: is_heading and place == selected,
    }

    frame.put(strip_left(frame, place), row, centered(text, width), style)
  }
}
