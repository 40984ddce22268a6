// What becomes of new lines, once payroll has changed its file while the board is open.
import io
import system { FakeDisk }
import ./desks { Desk }

with Fs, Disk, FileInfo, FileControl = FakeDisk.new()

const payroll_file: Path = "office/payroll.csv"

const header =
  "line,crew,name,terminal,arrived,called,held_minutes,threshold_minutes,pay_minutes,note\n"

const cy_row = "2,2,Cy Young,Elko,2027-01-06T07:02:00Z,2027-01-07T08:00:00Z,1498,960,538,\n"
const ada_row = "3,3,Ada King,Elko,2027-01-06T07:03:00Z,2027-01-07T08:00:00Z,1497,960,537,\n"

// Returns the rows between the table and the notice, joined by spaces.
fn Desk.warnings(edit self) -> Text {
  rows = @press("").lines()
  rule = rows.find_last_where(row => row.starts_with("─")) else panic("a rule ends the table")
  help = rows.find_last_where(row => row.starts_with("a arrival")) else panic("the help shows")
  rows[rule + 1..help - 1].join(" ")
}

test "a file that payroll has emptied gets the header as its first row" {
  var desk = Desk.with_ogden()
  _ = desk.press(">")
  io.save(payroll_file, each("\n", "\r\n", "\u{feff}"))
  _ = desk.press(">>")
  expect io.read_text(payroll_file) == "{header}{cy_row}{ada_row}" and desk.warnings() == ""
}
