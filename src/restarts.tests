// What the clerk finds at the next start, once people have edited the board's files.
import csv
import io
import system { FakeDisk }
import ./desks { Desk, home, left, lost_board_warning, restart, restart_behind }
import ./office_files { board_file, last_row, old_header, pay_lines, payroll_file }
import ./spreadsheets { Resave, TimeForm }

with Fs, Disk, FileInfo, FileControl = FakeDisk.new()

// Starts the board of `Desk.at_elko` beside this payroll.csv.
fn start_with_payroll(file: Str) -> Desk {
  desk = Desk.at_elko()
  io.save(payroll_file, file)
  restart(desk)
}

test "a crew whose line has reformatted times isn't paid again by an older board" {
  var desk = Desk.at_elko()
  backup = io.read(board_file)
  expect desk.press(">").contains("Called Pat Huxley (1) home from Elko. Pay: 539 minutes.")
  file = io.read_text(payroll_file)
    .replace("2027-01-06T07:01:00Z", "1/6/2027 07:01")
    .replace("2027-01-07T08:00:00Z", "1/7/2027 08:00")
  io.save(payroll_file, file)

  desk = restart_behind(desk, backup)
  expect desk.waiting() == [2, 3]
  _ = desk.press(">")
  expect last_row().starts_with("2,2,Cy Young,")
}

// Returns what payroll gets after saving its file as `saved`, in that file or else in the next.
fn rows_added(edit desk: Desk, resave: Resave, saved: Str) -> List<List<Text>> {
  added = io.read_text(payroll_file).strip_prefix(saved) else panic("payroll's rows are kept")
  if resave.takes_lines() { return csv.rows(added, ',') }
  expect added.is_empty()
  desk.move_payroll_away()
  if io.exists(payroll_file) { csv.rows(pay_lines().join("\n"), ',') } else { [] }
}

type Calls = Int where 0 <= it <= 2

// The copy of board.json is made after the `sent` and `unsent` calls, and before the `missed` ones.
data Backup { sent: Calls, unsent: Calls, missed: Calls }

test "however payroll has saved its file, an older board gives each crew one line" (
  backup: Backup,
  resave: Resave,
  form: TimeForm,
) {
  // Two crews share a name, and the file has to quote or mark the others.
  names = ["King, Ada", "José", "José", "=Bo", `Cy "Red" Young`, "-Di; Jr", "Ed"]
  var desk = Desk.new()
  _ = desk.press("nElko\r")
  for at, name in names { _ = desk.press("a{at + 1}\r{name}\t7:00\t0\r") }

  _ = desk.press(">".repeat(backup.sent))
  Fs.denied = ["office/payroll.csv"]
  _ = desk.press(">".repeat(backup.unsent))
  older = io.read(board_file)
  Fs.denied = []
  _ = desk.press(">".repeat(backup.missed + 1))

  saved = resave.apply(form.apply(io.read_text(payroll_file)))
  io.save(payroll_file, saved)
  desk = restart_behind(desk, older)

  paid = backup.sent + backup.unsent + backup.missed + 1
  unpaid = List.filled_by(names.size - paid, at => paid + at + 1)
  expect desk.waiting() == unpaid

  _ = desk.press(">".repeat(names.size))
  expect rows_added(edit desk, resave, saved).map(row => row[..2].join(","))
    == unpaid.map(n => "{n},{n}")
}

test "a line whose times can't be read sends home only a crew with its number and name" {
  (row, waiting) = each(
    ("1,2,Cy Young", "1 3"),
    ("1,002, CY YOUNG ,Ogden,noon,2027-01-07T08:00:00Z", "1 3"),
    ("1,2,Cy Young,Elko,2027-01-06T07:02:00Z,noon", "1 3"),
    ("1,2,Ada King,Elko,noon,noon", "1 2 3"),
    ("1,4,Cy Young,Elko,noon,noon", "1 2 3"),
    ("1,2,Cy,Elko,noon,noon", "1 2 3"),
    ("1,2", "1 2 3"),
    // These times can be read, and are of an earlier stay.
    ("1,2,Cy Young,Elko,2027-01-01T07:00:00Z,2027-01-02T07:00:00Z", "1 2 3"),
  )
  var desk = start_with_payroll("{old_header}{row}\n")
  expect desk.press("").contains(lost_board_warning)
  expect desk.waiting().map(number => "{number}").join(" ") == waiting
}

test "reformatting a line that the board knows of doesn't end its crew's next stay" (
  form: TimeForm,
) {
  var desk = Desk.at_elko()
  _ = desk.press(">a1\rPat Huxley\r")
  io.save(payroll_file, form.apply(io.read_text(payroll_file)))
  desk = restart(desk)
  expect not desk.press("").contains(lost_board_warning) and desk.waiting() == [2, 3, 1]
}

test "a line reaches payroll though another crew's line has its number" {
  var desk = Desk.at_elko()
  file = "{old_header}1,8,Bo,Elko,2027-01-06T07:01:00Z,2027-01-07T08:00:00Z,1499,960,539\n"
  io.save(payroll_file, file)
  _ = desk.press(">")
  expect io.read_text(payroll_file)
    == "{file}1,1,Pat Huxley,Elko,2027-01-06T07:01:00Z,2027-01-07T08:00:00Z,1499,960,539,\n"
}

test "payroll's notes aren't taken for lines, and are kept" {
  notes = "2027,Total,,,,,,,539\n20270107,checked\n72057594037927936,x\n"
  var desk = Desk.at_elko()
  _ = desk.press(">")
  io.append_lines(payroll_file, notes)
  desk = restart(desk)
  expect desk.app.notice is none

  _ = desk.press(">")
  expect last_row().starts_with("2,2,Cy Young,") and io.read_text(payroll_file).contains(notes)
}

test "a note that begins with two whole numbers does count as a line" {
  var desk = start_with_payroll("{old_header}2027,3,checked\n")
  expect desk.press("").contains(lost_board_warning) and desk.waiting() == [1, 2, 3]
  _ = desk.press(">")
  expect last_row().starts_with("2028,1,Pat Huxley,")
}

// None of these is a whole number, though most have one in them.
table Remark    | text: Str {
  empty         | ""
  word          | "Total"
  date          | "2027-01-07"
  negative      | "-5"
  fraction      | "5.5"
  counted       | "5 crews"
  decimal_comma | "5,2"
  commas        | `5,2,"Cy"`
  semicolons    | `5;2;"Cy"`
  quoted        | "\"5\""
  several_lines | "Checked, so far:\n5,2,Cy Young,\n6;3;Ada King;\nJo"
}

// The note is a row that would send Cy Young home, but for a remark in its first or second cell.
data Note { number: Size, remark: Remark, is_in_first_cell: Bool, size: NoteSize }
type NoteSize = Int where 2 <= it <= 6

fn Note.cells(self) -> List<Text> {
  var cells: List<Text> = [
    "{@number}",
    "2",
    "Cy Young",
    "Elko",
    "2027-01-06T07:02:00Z",
    "2027-01-07T08:00:00Z",
  ]
  cells[if @is_in_first_cell { 0 } else { 1 }] = @remark.text
  cells.truncate(@size)
  cells
}

test "a row that isn't a line changes nothing on the board" (note: Note, resave: Resave) {
  var desk = Desk.at_elko()
  _ = desk.press(">")
  board = io.read_text(board_file)

  var rows = csv.rows(io.read_text(payroll_file), ','), file = ""
  rows.insert(each(1, 2), note.cells())
  for row in rows { csv.add_exact_row(edit file, row, ',') }
  saved = resave.apply(file)

  io.save(payroll_file, saved)
  desk = restart(desk)
  expect desk.app.notice is none and io.read_text(board_file) == board
  _ = desk.press(">")
  expect rows_added(edit desk, resave, saved) is [["2", "2", "Cy Young", ..]]
}

const last_number = 72_057_594_037_927_936

test "a call is refused when no line number is left, and nothing changes" {
  file = "{old_header}{last_number},8\n"
  var desk = start_with_payroll(file)
  files = copy Fs.files
  expect desk.press(">").contains("No pay line number is left")
  expect desk.waiting() == [1, 2, 3] and Fs.files == files
}

test "whatever line payroll has reached, a train gets the next number or calls nobody" (
  drawn: Size,
) {
  highest = each(drawn, last_number - 1, last_number - 2)
  file = "{old_header}{highest},8\n"
  var desk = start_with_payroll(file)
  _ = desk.press(">>>")

  calls = min(last_number - highest, 3)
  expect desk.waiting() == [1, 2, 3][calls..]
  expect csv.rows(io.read_text(payroll_file), ',')[2..].map(row => row[..2].join(","))
    == List.filled_by(calls, at => "{highest + at + 1},{at + 1}")
}
