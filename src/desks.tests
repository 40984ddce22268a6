// A clerk's desk for tests. Its Session runs the view with no terminal.
import io
import zone { Zone }
import extra/term_ui as ui
import extra/tui
import ./app { App }
import ./minutes { Minute }
import ./office_files { board_file, payroll_file }
import ./offices { Office }
import ./view

pub const escape = "\x1b"
pub const down = "\x1b[B"
pub const home = "\x1b[H"
pub const left = "\x1b[D"
pub const right = "\x1b[C"

// What a name may be typed with, and Enter.
pub const name_keys = "abcdefghijklmnopqrstuvwxyzABCDEFGHIJKLMNOPQRSTUVWXYZéñÖ -'’\r"

pub const lost_board_warning = "board.json was lost or older"

// 2027-01-07 08:00 in UTC.
const morning = 29_988_480

pub data Desk { app: App, session: ui.Session, now: Minute = morning }

pub fn Desk.new(size: (Int, Int) = (80, 24)) -> Desk {
  app = App.new(Office.open("office"), Zone.new_utc())
  Desk { app, session: ui.Session.new(size) }
}

// Quits, and starts again. A desk writes nothing as it quits, so change its files before this.
pub fn restart(take desk: Desk) -> Desk {
  _ = take desk
  var next = Desk.new()
  next.app.office.save_and_send()
  next
}

// Restarts with this copy of board.json, or with none, and expects the warning that it's behind.
pub fn restart_behind(take desk: Desk, backup: [u8]?) -> Desk {
  if backup is some(bytes) { io.save(board_file, bytes) } else { io.remove(board_file) }
  var next = restart(desk)
  expect next.press("").contains(lost_board_warning)
  next
}

// Payroll takes its file, and the lines that the board had kept go to a new one.
pub fn Desk.move_payroll_away(edit self) {
  io.rename(payroll_file, "january.csv")
  @app.office.save_and_send()
}

pub fn Desk.frame(edit self) -> tui.Frame {
  @session.render((edit provider) => with ui.View = edit provider { view.show(edit @app, @now) })
}

// Returns the screen after these keys, with one space between words.
pub fn Desk.press(edit self, keys: Str) -> Text {
  @session.send_keys(keys, uses_alt: false)
  @frame().text().lines().map(line => line.words().list().join(" ")).join("\n")
}

// Pat Huxley (1), Cy Young (2) and Ada King (3) arrived 1499, 1498 and 1497 minutes ago, with the
// usual rest. Ada King is selected.
pub fn Desk.at_elko() -> Desk {
  var desk = Desk.new()
  _ = desk.press("nElko\r")
  for at, name in ["Pat Huxley", "Cy Young", "Ada King"] {
    _ = desk.press("a{at + 1}\r{name}\t2027-01-06 7:0{at + 1}\r")
  }

  desk
}

// The same, with Ogden empty, and Elko's heading selected.
pub fn Desk.with_ogden() -> Desk {
  var desk = Desk.at_elko()
  _ = desk.press("nOgden\r{left}")
  desk
}

// Returns the numbers of the crews on the board, from the top.
pub fn Desk.waiting(self) -> List<Int> {
  @app.rows().filter_map(row => {
    :crew(id) = row else return none
    @app.office.board.crews.at(id).number
  })
}

// Returns the rows between the table and the notice, joined by spaces.
pub fn Desk.warnings(edit self) -> Text {
  rows = @press("").lines()
  rule = rows.find_last_where(row => row.starts_with("─")) else panic("a rule ends the table")
  help = rows.find_last_where(row => row.starts_with("a arrival")) else panic("the help shows")
  rows[rule + 1..help - 1].join(" ")
}

// Returns the rows inside the open dialog's box, with one space between words.
pub fn Desk.dialog_rows(edit self) -> List<Text> {
  @press("").lines().filter_map(row => {
    inside = try row.split_text("│").get(1)
    Text(inside.trim().trim_suffix("┃").trim())
  })
}

// Returns the line numbers of the calls in the open list, from the top.
pub fn Desk.listed(self) -> List<Int> {
  @app.matching_calls().map(at => @app.office.board.history.line_at(at).number)
}
