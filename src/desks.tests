// A clerk's desk for tests. Its Session runs the view with no terminal.
import zone { Zone }
import extra/term_ui as ui
import extra/tui
import ./app { App }
import ./minutes { Minute }
import ./offices { Office }
import ./view

pub const escape = "\x1b"
pub const down = "\x1b[B"
pub const left = "\x1b[D"
pub const right = "\x1b[C"

// 2027-01-07 08:00 in UTC.
const morning = 29_988_480

pub data Desk { app: App, session: ui.Session, now: Minute = morning }

pub fn Desk.new(size: (Int, Int) = (80, 24)) -> Desk {
  app = App.new(Office.open("office"), Zone.new_utc())
  Desk { app, session: ui.Session.new(size) }
}

pub fn Desk.frame(edit self) -> tui.Frame {
  @session.render((edit provider) => with ui.View = edit provider { view.show(edit @app, @now) })
}

// Returns the screen after these keys, with one space between words.
pub fn Desk.press(edit self, keys: Str) -> Text {
  @session.send_keys(keys, uses_alt: false)
  @frame().text().lines().map(line => line.words().list().join(" ")).join("\n")
}
