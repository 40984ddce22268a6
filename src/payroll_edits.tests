// What becomes of new lines, once payroll has changed its file while the board is open.
import csv
import io
import system { FakeDisk }
import ./desks { Desk, restart }
import ./spreadsheets { Encoding }

with Fs, Disk, FileInfo, FileControl = FakeDisk.new()

const payroll_file: Path = "office/payroll.csv"

const header =
  "line,crew,name,terminal,arrived,called,held_minutes,threshold_minutes,pay_minutes,note\n"

const cy_row = "2,2,Cy Young,Elko,2027-01-06T07:02:00Z,2027-01-07T08:00:00Z,1498,960,538,\n"
const ada_row = "3,3,Ada King,Elko,2027-01-06T07:03:00Z,2027-01-07T08:00:00Z,1497,960,537,\n"

// Returns the rows between the table and the notice, joined by spaces.
fn Desk.warnings(edit self) -> Text {
  rows = @press("").lines()
  rule = rows.find_last_where(row => row.starts_with("─")) else panic("a rule ends the table")
  help = rows.find_last_where(row => row.starts_with("a arrival")) else panic("the help shows")
  rows[rule + 1..help - 1].join(" ")
}

test "a file that payroll has emptied gets the header as its first row" {
  var desk = Desk.with_ogden()
  _ = desk.press(">")
  io.save(payroll_file, each("\n", "\r\n", "\u{feff}"))
  _ = desk.press(">>")
  expect io.read_text(payroll_file) == "{header}{cy_row}{ada_row}" and desk.warnings() == ""
}

test "lines are kept from a file where payroll couldn't read them, until it's moved away" {
  var desk = Desk.with_ogden()
  _ = desk.press(">")
  file = io.read_text(payroll_file)
  (saved, reason): (List<u8>, Str) = match each(0..6) {
    0 => (Encoding.utf16_little_endian.apply(file), "header")
    1 => (file.replace(",", ";").into_bytes(), "header")
    2 => (file.replace(",", "\t").into_bytes(), "header")
    3 => (file.replace(",pay_", ",rate,pay_").replace(",539", ",0.5,539").into_bytes(), "header")
    4 => (copy file.trim_prefix(header).bytes, "header")
    else => (concat([file, "\"checked by Sue\n"]), "quote")
  }

  io.save(payroll_file, saved)
  _ = desk.press(">>")
  desk.session.advance(5s)
  expect desk.waiting().is_empty() and io.read(payroll_file) == saved
  expect desk.warnings().contains(reason) and desk.warnings().contains("Move the file away.")

  io.rename(payroll_file, "january.csv")
  desk = restart(desk)
  expect io.read_text(payroll_file) == "{header}{cy_row}{ada_row}"
  expect desk.warnings() == "" and desk.app.notice is none
}

test "lines are added to a file where payroll can still read them" {
  var desk = Desk.with_ogden()
  _ = desk.press(">")
  file = io.read_text(payroll_file)
  saved: List<u8> = match each(0..5) {
    0 => {
      rows = csv.rows(file, ',').map(row => "\"{row.join(`","`)}\"\r\n")
      concat(["\u{feff}", rows.join("")])
    }
    1 => file.replace(",note", ",note,rate").replace(",539,", ",539,,0.5").into_bytes()
    2 => concat(["January\n", file])
    3 => concat([file, "6\" of snow\n"])
    else => concat([file, "caf", [0xe9, '\n']])  // as Windows-1252 has café
  }

  io.save(payroll_file, saved)
  _ = desk.press(">>")
  expect io.read(payroll_file) == concat([saved, cy_row, ada_row]) and desk.warnings() == ""
}
