// A Session runs the view with no terminal.
import zone { Zone }
import ./boards { Board }

const escape = "\x1b"

// 2027-01-07 08:00 in UTC.
const morning = 29_988_480

type Desk { app: App, session: ui.Session, now: Minute = morning }

fn Desk.new(size: (Int, Int) = (80, 24)) -> Desk {
  Desk { app: App { board: Board.new(), local: Zone.new_utc() }, session: ui.Session.new(size) }
}

fn Desk.frame(edit self) -> tui.Frame {
  @session.render((edit provider) => with ui.View = edit provider { show(edit @app, @now) })
}

// Returns the screen after these keys, with one space between words.
fn Desk.press(edit self, keys: Str) -> Text {
  @session.send_keys(keys, uses_alt: false)
  @frame().text().lines().map(line => line.words().list().join(" ")).join("\n")
}

test "an empty board says how to begin" {
  var desk = Desk.new()
  screen = desk.press("")
  expect screen.contains("Press n to add one") and screen.contains("2027-01-07 08:00")
}

test "terminals are listed by name, and a new one is selected" {
  var desk = Desk.new()
  screen = desk.press("nOgden\rn elko \rnSparks\r")
  expect screen.contains("elko (0 waiting)\nOgden (0 waiting)\nSparks (0 waiting)")
  expect ui.highlighted_text(desk.frame()).contains("Sparks")
}

test "a terminal needs a name of its own, and Esc cancels it" {
  var desk = Desk.new()
  expect desk.press("nElko\rn \r").contains("Type the terminal's name.")
  expect desk.press("ELKO\r").contains("already on the board")
  expect not desk.press(escape).contains("New terminal")
  expect desk.app.rows().size == 1
}

test "a crew's row has its arrival, rest left, time held and pay" {
  var desk = Desk.new()
  elko = desk.app.board.add_station("Elko")
  ada = Crew { number: 7, name: "Ada", arrived: morning, rest: 600 }
  _ = desk.app.board.arrive(elko, ada, morning)
  desk.now += 599
  expect desk.press("").contains("Elko (1 waiting)\nAda 7 2027-01-07 08:00 0:01 9:59 0\n")
  desk.now += 406
  expect desk.press("").contains("Ada 7 2027-01-07 08:00 rested 16:45 45\n")
}
