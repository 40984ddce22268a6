import io
import system { FakeDisk }
import zone
import ./desks { Desk, down, escape, left, name_keys, restart, right }
import ./office_files { board_file, payroll_file }

with Fs, Disk, FileInfo, FileControl = FakeDisk.new()

test "an empty board says how to begin" {
  var desk = Desk.new()
  screen = desk.press("")
  expect screen.contains("Press n to add one") and screen.contains("2027-01-07 08:00")
}

test "terminals are listed by name, and a new one is selected" {
  var desk = Desk.new()
  screen = desk.press("nOgden\rn elko \rnSparks\r")
  expect screen.contains("elko (0 waiting)\nOgden (0 waiting)\nSparks (0 waiting)")
  expect ui.highlighted_text(desk.frame()).contains("Sparks")
}

test "a terminal needs a name of its own, and Esc cancels it" {
  var desk = Desk.new()
  expect desk.press("nElko\rn \r").contains("Type the terminal's name.")
  expect desk.press("ELKO\r").contains("already on the board")
  expect not desk.press(escape).contains("New terminal")
  expect desk.app.rows().size == 1
}

test "a terminal's name is the same in any capitals, but for Turkish ones, and its spaces count" {
  var desk = Desk.with_ogden()
  _ = desk.press("nStraße\rnIşık\rnSalt Lake\r")
  expect desk.press("nSTRASSE\r").contains("That terminal is already on the board.")
  expect desk.press("{escape}nIŞIK\r").contains("Added IŞIK.")
  _ = desk.press("nSalt  Lake\r")
  expect desk.app.notice == :done("Added Salt  Lake.")
}

test "a crew's row has its arrival, rest left, time held and pay" {
  var desk = Desk.new()
  expect desk.press("nElko\ra7\rAda\r").contains("Ada (7) is waiting at Elko.")
  desk.now += 599
  expect desk.press("").contains("Elko (1 waiting)\nAda 7 2027-01-07 08:00 0:01 9:59 0\n")
  desk.now += 406
  expect desk.press("").contains("Ada 7 2027-01-07 08:00 rested 16:45 45\n")
}

test "the board, the search and payroll agree on pay, even once the threshold has changed" {
  (threshold, title, pay) =
    each((0, "0:00", 1020), (90, "1:30", 930), (1019, "16:59", 1), (1200, "20:00", 0))
  var desk = Desk.new()
  _ = desk.press("nElko\ra7\rAda\r")
  desk.app.office.change(board => board.terms.threshold = threshold)
  desk.now += 17 * 60

  screen = desk.press("")
  expect screen.contains("Pay starts after {title}") and screen.contains(" rested 17:00 {pay}\n")
  expect desk.press("/").contains("Elko > Ada 7 rested 17:00 {pay} ")
  expect desk.press("{escape}>").contains("Pay: {pay.with_commas()} minute")
  expect io.read_text(payroll_file).ends_with(",1020,{threshold},{pay},\n")
}

test "a new usual rest applies only to later arrivals" {
  var desk = Desk.new()
  _ = desk.press("nElko\ra7\rAda\r")
  desk.app.office.change(board => board.terms.usual_rest = 90)
  expect desk.press("a").contains("Rest 1:30")
  expect desk.press("8\rBo\r")
    .contains("Ada 7 2027-01-07 08:00 10:00 0:00 0\nBo 8 2027-01-07 08:00 1:30 0:00 0\n")
}

test "an arrival can have its own time and rest" {
  var desk = Desk.new()
  screen = desk.press("nElko\ra7\rAda\t6:30\t12:15\ra8\rBo\t2027-01-06 14:00\r")
  expect screen.contains(
    "Bo 8 2027-01-06 14:00 rested 18:00 120\nAda 7 2027-01-07 06:30 10:45 1:30 0"
  )
}

test "spaces around what's typed are dropped" {
  var desk = Desk.new()
  _ = desk.press("n Elko \ra 7 \r Ada \t 7:00 \t 1 \r>")
  expect io.read_text(payroll_file).contains("\n1,7,Ada,Elko,2027-01-07T07:00:00Z,")
}

test "an arrival goes to the selected terminal, which Left and Right change" {
  var desk = Desk.new()
  screen = desk.press("nElko\rnOgden\ra1\rAda\r{left}{left}a2\rBo\r{right}{right}a3\rCy\r")
  expect screen.contains("Elko (1 waiting)\nBo") and screen.contains("Ogden (2 waiting)\nAda")
}

test "an arrival that's refused says why, and stays open to be corrected" {
  (keys, reason) = each(
    ("\rBo\r", "crew's number"),
    ("-8\rBo\r", "crew's number"),
    ("99999999999999999999\rBo\r", "crew's number"),
    ("8\r \r", "crew's name"),
    ("8\rBo\tnoon\r", "Type the time"),
    ("8\rBo\t8:01\r", "still to come"),
    ("8\rBo\t\t9.5\r", "Type the rest"),
    ("007\rBo\r", "already waiting at Elko"),
  )
  var desk = Desk.new()
  screen = desk.press("nElko\ra7\rAda\rnOgden\ra{keys}")
  expect screen.contains(reason) and screen.contains("Arrival at Ogden")
  expect desk.app.office.board.crews.by_id.size() == 1
}

test "a rest of 1000 is refused, and one of 10 is ten hours" {
  var desk = Desk.with_ogden()
  screen = desk.press("a4\rBo Diaz\t\t1000\r")
  expect screen.contains("Type the rest") and screen.contains("Arrival at Elko")
  expect desk.press("\x7f\x7f\r").contains("Bo Diaz 4 2027-01-07 08:00 10:00 0:00 0")
}

test "an arrival can be typed 30 days back, but no more, and is then like any other" {
  var desk = Desk.with_ogden()
  screen = desk.press("a4\rBo Diaz\t{each("2026-12-08 07:59", "2026-01-07 08:00")}\r")
  expect screen.contains("30 days (43,200 minutes)") and screen.contains("Arrival at Elko")
  expect desk.press("{escape}a4\rBo Diaz\t2026-12-08 08:00\r")
    .contains("> Bo Diaz 4 2026-12-08 08:00 rested 720:00 42240")

  desk = restart(desk)
  desk.now += 1
  expect desk.press(">").contains("Called Bo Diaz (4) home from Elko. Pay: 42,241 minutes.")
  expect desk.press("<\r!").contains("> Bo Diaz 4 2026-12-08 08:00 rested 720:01 42241")
}

test "an arrival that's removed after 30 days can't be typed again" {
  var desk = Desk.with_ogden()
  _ = desk.press("a4\rBo Diaz\t2026-12-08 08:00\r")
  desk.now += 1
  expect desk.press("x!").contains("Bo Diaz (4) at Elko.\nArrived 2026-12-08 08:00, rest 10:00.")
  screen = desk.press("a4\rBo Diaz\t2026-12-08 08:00\r")
  expect screen.contains("30 days (43,200 minutes)") and screen.contains("Arrival at Elko")
}

test "a train takes the marked crew, which leaves the board" {
  var desk = Desk.new()
  _ = desk.press("nElko\ra9\rAda\t7:00\t30\ra8\rBo\ra7\rCy\r")
  desk.now += 17 * 60
  screen = desk.press("")
  expect screen.contains("\nAda 9") and screen.contains("\n> Cy 7") and screen.contains("\nBo 8")

  after = desk.press(">")
  expect after.contains("Called Cy (7) home from Elko. Pay: 60 minutes.")
  expect after.contains("Elko (2 waiting)")
    and after.contains("> Bo 8")
    and not after.contains("Cy 7")
}

test "a crew that was called can arrive again from then on, and is told so if it's earlier" {
  var desk = Desk.new()
  desk.app.local = zone.parse_posix("MST7") else panic("that's a zone")
  screen = desk.press("nElko\ra7\rAda\t0:30\t0\r>a7\rAda\t0:59\r")
  expect screen.contains("can't arrive before its last call, at 2027-01-07 01:00.")
  expect desk.press("{escape}a7\rAda\t1:00\r").contains("Ada (7) is waiting at Elko.")
}

test "a train with nobody to take says why" {
  var desk = Desk.new()
  expect desk.press("nElko\r>").contains("No crew is waiting at Elko.")
  screen = desk.press("a7\rAda\ra8\rBo\t\t1:15\r>")
  expect screen.contains("No crew at Elko is rested. The first will be in 1:15.")
}

test "a second train stays at the same terminal" {
  var desk = Desk.new()
  screen = desk.press("nOgden\ra8\rBo\t\t0\rnElko\ra7\rAda\t\t0\r>>")
  expect screen.contains("No crew is waiting at Elko.") and screen.contains("> Bo 8")
}

test "on a full disk nobody is called, and the warning goes when there's room" {
  var desk = Desk.new()
  _ = desk.press("nElko\ra7\rAda\t\t0\r")
  Fs.free_bytes = 0
  screen = desk.press(">")
  expect screen.contains("Not done") and screen.contains("> Ada 7")
  expect screen.contains("The board can't be saved")

  Fs.free_bytes = 1_000_000
  desk.session.advance(5s)
  expect not desk.press("").contains("The board can't be saved")
  expect desk.press(">").contains("Called Ada")
}

test "the warning stays until every pay line has been sent, which is tried every 5 seconds" {
  var desk = Desk.new()
  Fs.denied = ["office/payroll.csv"]
  _ = desk.press("nElko\ra7\rAda\t\t0\ra8\rBo\t\t0\r>>")
  desk.session.advance(5s)
  expect desk.press("").contains("still have to be sent")

  Fs.denied = []
  desk.session.advance(4s)
  expect desk.press("").contains("still have to be sent")
  desk.session.advance(1s)
  expect not desk.press("").contains("still have to be sent")
  paid = io.read_text(payroll_file)
  expect paid.contains("\n1,7,Ada,") and paid.contains("\n2,8,Bo,")
}

fn desk_with_crews() -> Desk {
  var desk = Desk.new()
  _ = desk.press("nElko\ra1\rJosé Martín\ra2\rAda King\rnOgden\ra3\rBo Martinez\ra4\rCy Young\r")
  desk.now += 17 * 60
  desk
}

fn Desk.matching_numbers(self) -> List<Int> {
  @app.matches().map(id => @app.office.board.crews.at(id).number)
}

test "part of a name finds crews at every terminal, whatever its capitals and accents" {
  var desk = desk_with_crews()
  screen = desk.press("/{each("martin", "MART", "mrtn", "ARTÍN")}")
  expect desk.matching_numbers().sorted() == [1, 3]
  expect screen.contains("Ogden > Bo Martinez 3 rested 17:00 60")
}

test "the search doesn't take SS for ß, or a straight apostrophe for a curly one" {
  var desk = Desk.with_ogden()
  _ = desk.press("a4\rHans Groß\ra5\rAl O’Brien\r")
  for (typed, found) in [
    ("groß", some(4)),
    ("obrien", some(5)),
    ("GROSS", none),
    ("o'brien", none),
  ] {
    _ = desk.press("{escape}/{typed}")
    expect desk.matching_numbers() == if found is some(number) { [number] } else { [] }
  }
}

test "the search marks only the crew that each terminal's next train will take" {
  var desk = desk_with_crews()
  _ = desk.press("a5\rDi Young\t2027-01-07 07:00\t30\r")
  screen = desk.press("/")
  for row in ["Elko > José", "Elko Ada", "Ogden Di", "Ogden > Bo", "Ogden Cy"] {
    expect screen.contains(row)
  }

  // A crew isn't next just because it's the first of the matches.
  expect desk.press("king").contains("Elko Ada King 2 rested")
}

test "the search finds more crews than it has room to show" {
  var desk = desk_with_crews()
  for number in 10..22 { _ = desk.press("a{number}\rDi Quinn\r") }
  _ = desk.press("/quinn")
  expect desk.matching_numbers().size == 12
}

test "typing more goes back to the best match" {
  var desk = desk_with_crews()
  _ = desk.press("/{down}")
  _ = desk.press("mart")
  expect desk.app.form.selected_match == 0 and desk.matching_numbers().size == 2
}

test "Enter goes to the chosen match on the board" {
  var desk = desk_with_crews()
  expect not desk.press("/{down}{down}king\r").contains("Find a crew")
  expect ui.highlighted_text(desk.frame()).contains("Ada King")
  _ = desk.press("/{down}{down}\r")
  expect ui.highlighted_text(desk.frame()).contains("Bo Martinez")
}

test "a crew that has gone home isn't found, and keys typed in the search call nobody" {
  var desk = desk_with_crews()
  expect desk.press(">/martinez\r").contains("No waiting crew has such a name.")
  _ = desk.press(">q")
  expect desk.app.office.board.line_count == 1 and not desk.session.has_quit()
}

test "a mistaken arrival is removed only after !, with no pay, and can be typed again" {
  var desk = desk_with_crews()
  expect desk.press("x").contains("Remove the arrival of Cy Young (4)?")
  expect desk.press("\r{escape}!").contains("Ogden (2 waiting)")
  expect desk.press("x!").contains("Ogden (1 waiting)") and desk.app.office.board.line_count == 0
  expect desk.press("a4\rCy Young\t2027-01-07 07:00\r").contains("> Cy Young 4 2027-01-07 07:00")
}

test "the message after a removal has all that's needed to type the arrival again" {
  var desk = Desk.at_elko()
  expect desk.press("x").contains("! remove Esc cancel")
  expect desk.press("!")
    .contains("Removed the arrival of Ada King (3) at Elko.\nArrived 2027-01-06 07:03, rest 10:00.")
  expect desk.waiting() == [1, 2] and not io.exists(payroll_file)
}

test "the message after a removal has the crew's own terminal and rest, and its local time" {
  var desk = Desk.at_elko()
  desk.app.local = zone.parse_posix("MST7") else panic("that's a zone")
  expect desk.press("nOgden\ra4\rBo\t0:30\t8:15\rx!")
    .contains("Bo (4) at Ogden.\nArrived 2027-01-07 00:30, rest 8:15.")
}

test "a name with an x and then a y, typed without /, removes nobody" {
  var desk = Desk.at_elko()
  _ = desk.press("{each("Huxley", "Roxy", "Dixon-Gray")}\r{escape}")
  expect desk.waiting() == [1, 2, 3]
}

test "no name that's typed on the board removes or calls a crew" (choices: List<u8>, start: u8) {
  var desk = Desk.at_elko()
  keys = name_keys.char_list()
  name = choices.first_items(30).map(choice => "{keys[choice % keys.size]}").join("")

  // These start the name on the board, or in each of the dialogs that a letter or = opens.
  first_key = ["", "a", "n", "x", "="][start % 5]
  for typed in ["{first_key}{name}", "\r"] {
    _ = desk.press(typed)
    expect desk.waiting().sorted() == [1, 2, 3] and desk.app.office.board.line_count == 0
  }
}

test "no key of a name answers the question about a removal" {
  var desk = Desk.at_elko()
  question = desk.press("{each("", "nOgden\r")}x")
  for key in name_keys.chars { expect desk.press("{key}") == question }
  expect not desk.session.has_quit()
}

test "removing a terminal's last crew doesn't send the next train from another terminal" {
  var desk = desk_with_crews()
  expect desk.press("{left}{down}{down}x!>").contains("Called José Martín (1) home from Elko.")
}

test "no train leaves while a dialog is open" {
  var desk = desk_with_crews()
  _ = desk.press("{each("a", "n", "x", "/", "<", "=")}>")
  expect desk.app.office.board.line_count == 0
}

test "only an empty terminal can be removed" {
  var desk = desk_with_crews()
  expect desk.press("{left}x!").contains("still has crews waiting")
  expect desk.press("{escape}>>x!").contains("Removed the terminal Elko.")
  expect desk.press(">>x!").contains("There are no terminals yet")
}

test "whatever is pressed, the board lists each crew once and matches its file" (
  choices: List<u8>,
) {
  var desk = desk_with_crews()
  for choice in choices.first_items(30) {
    events = desk.session.active_events()
    desk.session.send_event(events[choice % events.size])
    _ = desk.frame()
  }

  board = desk.app.office.board
  expect desk.app.rows().size == board.stations.by_id.size() + board.crews.by_id.size()
  expect io.read_text(board_file) == board.to_json()
}

test "every dialog can be drawn on a screen of any size" (columns: u8, rows: u8) {
  var desk = desk_with_crews()
  desk.session.resize((Int(columns), Int(rows)))
  for key in ["a", "/", "x", "n", "=", "><"] {
    _ = desk.press(key)
    _ = desk.press(escape)
  }
}

test "the help names the terminal that a train would leave from, and a dialog's keys" {
  var desk = desk_with_crews()
  expect desk.press("").contains("> train ready at Ogden")
  expect desk.press(left).contains("> train ready at Elko")
  expect desk.press("a").contains("Tab next field Enter record Esc cancel")
}
