// The colors and small drawing helpers that the pages share.
import extra/tui { Frame, Style }
import ./crops { Crop }
import ./species { Species }

// These are numbers in the terminal's palette of 256. A terminal with 16 colors shows many pinks,
// oranges and browns as red, so paint.tests checks that only `bad` comes out that way.
pub const backdrop: u8 = 233
pub const highlight: u8 = 237
pub const plain: u8 = 252
pub const faint: u8 = 244
pub const good: u8 = 114
pub const warning: u8 = 221
pub const bad: u8 = 203

// From none to eight eighths of a cell.
pub const bars = [" ", "▁", "▂", "▃", "▄", "▅", "▆", "▇", "█"]

// This follows a grain that will be sown again.
pub const repeat_mark = "!"

pub fn ink(color: u8, on: u8 = backdrop, bold: Bool = false) -> Style {
  Style { color: :numbered(color), background: :numbered(on), bold }
}

pub table species_color(kind: Species) -> u8 {
  :grasshopper => 154
  :mouse       => 219
  :lizard      => 80
  :kestrel     => 214
  :secretary   => 189
}

// A name that fits beside the strips.
pub table short_title(kind: Species) -> Str {
  :grasshopper => "Hoppers"
  :mouse       => "Mice"
  :lizard      => "Lizards"
  :kestrel     => "Kestrels"
  :secretary   => "Secretary"
}

pub table crop_color(crop: Crop) -> u8 {
  :barley => 229
  :wheat  => 220
  :millet => 172
  :hay    => 113
  :wild   => 35
}

pub fn money(amount: Int) -> Text {
  "{if amount < 0 { "-" } else { "" }}${amount.abs().with_commas()}"
}

pub fn centered(text: Str, width: Size) -> Text {
  text.pad_start((width + text.char_count()) / 2).pad_end(width)
}

// Paints the whole frame with the backdrop.
pub fn clear(edit frame: Frame) {
  blank = " ".repeat(frame.columns)
  for row in 0..frame.rows { frame.put(0, row, blank, ink(plain)) }
}

test money {
  0    => "$0"
  1250 => "$1,250"
  -30  => "-$30"
}

expect centered("ab", 6) == "  ab  " and centered("abc", 2) == "abc"
