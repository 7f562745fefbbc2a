// Runs the view with no terminal.
import json
import extra/term_ui as ui
import extra/tui { Frame }
import ./alt
import ./app { App }
import ./crops { Crop }
import ./garden { Garden }
import ./helpers { day, garden_of, north, peas }
import ./patch { Patch }
import ./storage
import ./view

pub const escape = "\x1b[27u"
pub const down = "\x1b[B"
pub const left = "\x1b[D"
pub const right = "\x1b[C"
pub const erase = "\x15"

pub data Driver { app: App, session: ui.Session }

// It's 1 May 2027, and the cursor is at the origin.
pub fn Driver.new(garden: Garden = Garden {}) -> Driver {
  Driver { app: App(garden, day("2027-05-01")), session: ui.Session.new((80, 24)) }
}

// The garden has North, with peas in its corner.
pub fn on_the_peas() -> Driver { Driver(garden_of([north()], [peas()])) }

pub fn Driver.frame(edit self) -> Frame {
  @session.render((edit provider) => with ui.View = edit provider { view.show(edit @app) })
}

// Types the keys, and returns the text on the screen.
pub fn Driver.press(edit self, keys: Str) -> Text {
  @session.send_keys(alt.spell_out_escapes(keys).utf8_lossy())
  @frame().text()
}

pub fn Driver.patches(self) -> List<Patch> { @app.garden().plantings.patches }

// A new run, on the garden as it would be saved and read back.
pub fn Driver.reopened(self) -> Driver {
  Driver(json.decode_saved<Garden>(storage.to_text(@app.garden())))
}

// Returns the crop at the top of the list once this name has been typed.
pub fn Driver.offer(self, name: Str) -> Crop { crops.matching(name, @patches())[0] }

// Single keys seldom get anything planted, so some of these are whole errands.
pub fn errands() -> List<Text> {
  keys = "hjkllHJKL+-.,][}\{<>nNt\r\r\rycwxoebBXuUvRP?pfaA".char_list().map(key => "{key}")
  planting: List<Text> = ["ppeas\r\r\r", "fkale\r\r\r", "y>\r", ">A\r", "\r]]\r"]
  others: List<Text> = [escape, escape, down, left, "rA\r", "BlL\r", "g9999-12-31\r", "g0\r"]
  keys + planting + others
}
