// Plays a game through the view, with no terminal.
import extra/term_ui as ui
import extra/tui { Frame }
import ./crops { Crop }
import ./game { Game }
import ./view

pub const up = "\x1b[A"
pub const down = "\x1b[B"
pub const right = "\x1b[C"
pub const left = "\x1b[D"
pub const shift_tab = "\x1b[Z"

// The keys that run this many weeks.
pub fn weeks(count: Size) -> Text { ".".repeat(count) }

pub fn years(count: Size) -> Text { weeks(48 * count) }

// The keys that choose a crop for each strip, from the selected one eastward.
pub fn keys_to_choose(crops: [Crop]) -> Text {
  crops.map(crop => "{Int(crop) + 1}{right}").join("")
}

pub data Player { game: Game, session: ui.Session, size: (Int, Int) }

pub fn Player.new(size: (Int, Int) = (80, 24)) -> Player {
  Player { game: Game.new(1), session: ui.Session.new(size), size }
}

pub fn Player.frame(edit self) -> Frame {
  edit current = @game
  (columns, rows) = @size
  @session.render((edit provider) => with ui.View = edit provider {
    view.show(edit current, columns, rows)
  })
}

// Returns the text on the screen after these keys.
pub fn Player.press(edit self, keys: Str) -> Text {
  @session.send_keys(keys)
  @frame().text()
}

// Changes the window's size, and draws nothing yet.
pub fn Player.set_size(edit self, size: (Int, Int)) {
  @size = size
  @session.resize(size)
}

// Returns the text on the screen at this size.
pub fn Player.resize(edit self, size: (Int, Int)) -> Text {
  @set_size(size)
  @frame().text()
}

pub fn Player.wait(edit self, time: Duration) {
  for _ in 0..time.ms() / 20 {
    @session.advance(20ms)
    _ = @frame()
  }
}

pub fn screen_after(keys: Str) -> Text {
  var player = Player.new()
  player.press(keys)
}

// Every key but q and Ctrl-C.
pub fn other_keys() -> List<Text> {
  typed = List.filled_by(127, code => "{Char(u8(code + 1))}")
  typed.filter(key => key != "q" and key != "\x03") + [up, down, left, right, shift_tab]
}
