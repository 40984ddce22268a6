// How a lost or older board catches up with payroll.csv as it starts. Calls that were taken back
// are in missed_cancellations.tests.
import codec
import csv
import io
import system { FakeDisk }
import ./desks { Desk, escape, home, left, lost_board_warning, restart, restart_behind }
import ./office_files {
  board_file, last_row, line_numbers, old_header, paid_crews, pay_lines, payroll_file,
}
import ./offices { Office, OpenError }
import ./spreadsheets { Resave, TimeForm }

with Fs, Disk, FileInfo, FileControl = FakeDisk.new()

// Starts the board of `Desk.at_elko` beside this payroll.csv.
fn start_with_payroll(file: Str) -> Desk {
  desk = Desk.at_elko()
  io.save(payroll_file, file)
  restart(desk)
}

test "with board.json gone, lines are numbered on, and time that was paid can't be entered again" {
  var desk = Desk.at_elko()
  _ = desk.press(">>")
  desk = restart_behind(desk, none)
  expect desk.press("nElko\ra{each(1, 2)}\rAda\t7:59\r")
    .contains("before its last call, at 2027-01-07 08:00")
  _ = desk.press("{escape}a1\rAda\t8:00\t0\r>")
  expect line_numbers() == [1, 2, 3]
}

test "with an older board.json put back, a crew that was paid isn't called again" {
  var desk = Desk.at_elko()
  backup = io.read(board_file)
  _ = desk.press(">")
  desk = restart_behind(desk, backup)
  _ = desk.press(">")
  expect paid_crews() == [1, 2] and line_numbers() == [1, 2]
}

test "a crew that came back in the minute of its call is still waiting at the next start" {
  var desk = Desk.at_elko()
  _ = desk.press(">a1\rPat Huxley\r")
  desk = restart(desk)
  expect desk.waiting() == [2, 3, 1] and not desk.app.office.board.was_behind
}

test "with board.json gone, lines are numbered on from a file that was saved with semicolons" {
  var desk = Desk.at_elko()
  _ = desk.press(">")
  io.save(payroll_file, io.read_text(payroll_file).replace(",", ";"))
  desk = restart_behind(desk, none)
  expect desk.app.office.board.line_count == 1
}

// Calls crews 1 and 2, quits, loses board.json, and returns the payroll file.
fn lose_the_board() -> Text {
  var desk = Desk.at_elko()
  _ = desk.press(">>")
  io.remove(board_file)
  io.read_text(payroll_file)
}

test "a lost board learns of every call, however a spreadsheet has saved the file" (
  resave: Resave,
) {
  io.save(payroll_file, resave.apply(lose_the_board()))
  desk = Desk.new()
  board = desk.app.office.board
  expect board.line_count == 2 and board.was_behind and board.history.older.is_empty()
  expect board.history.recent.map(call => (call.crew(), call.called()))
    == [(1, some(desk.now)), (2, some(desk.now))]
}

test "a payroll file that has been emptied doesn't stop a new board" {
  titles = lose_the_board().lines()[0]
  io.save(payroll_file, each("", "\r\n", "\u{feff}", titles, "\u{feff}{titles}\r\n"))
  expect Office.open("office").board.line_count == 0
}

test "a lost board doesn't take a file that it can't make out for one with no lines" (
  resave: Resave,
) {
  file = lose_the_board()
  changed: List<u8> = match each(0..3) {
    0 => resave.apply(file).bytes.flat_map(byte => [byte, 0])  // much as UTF-16 is
    1 => resave.apply(file.lines().map(row => "1,{row}\n").join("")).into_bytes()
    else => concat(["PK\x03\x04", codec.base64(resave.apply(file))])  // a workbook
  }

  io.save(payroll_file, changed)
  expect Office.open("office") fails OpenError.unknown_lines(_)
}

test "a payroll file that can't be read stops the start only if board.json is gone" {
  var desk = Desk.at_elko()
  _ = desk.press(">")
  _ = take desk
  Fs.denied = ["office/payroll.csv"]
  _ = Office.open("office")

  io.remove(board_file)
  expect Office.open("office") fails OpenError.unknown_lines(_)
}

test "the clerk is told if payroll.csv can't be checked for missed calls" {
  var desk = Desk.at_elko()
  backup = io.read(board_file)
  _ = desk.press(">")
  io.save(board_file, backup)
  Fs.denied = ["office/payroll.csv"]
  desk = restart(desk)
  expect desk.press("").contains("payroll.csv can't be read")
}

test "whatever has become of payroll.csv's lines, an older board never starts without a warning" {
  var desk = Desk.new()
  _ = desk.press("nElko\ra7\rAda\t\t0\r")
  backup = io.read(board_file)
  _ = desk.press(">")
  io.save(board_file, backup)

  file = io.read_text(payroll_file)
  match each(0..6) {
    0 => {}
    1 => Fs.denied = ["office/payroll.csv"]
    2 => {
      io.remove(payroll_file)
      io.make_folders(payroll_file)
    }
    3 => io.save(payroll_file, file.bytes.flat_map(byte => [byte, 0]))
    4 => io.save(payroll_file, file.lines().map(row => "paid,{row}\n").join(""))
    else => io.save(payroll_file, file.replace("2027-01-07T08:00:00Z", "1/7/27 8:00"))
  }

  desk = restart(desk)
  expect desk.press("").contains("Check who is waiting.")
}

test "a crew whose line has reformatted times isn't paid again by an older board" {
  var desk = Desk.at_elko()
  backup = io.read(board_file)
  expect desk.press(">").contains("Called Pat Huxley (1) home from Elko. Pay: 539 minutes.")
  file = io.read_text(payroll_file)
    .replace("2027-01-06T07:01:00Z", "1/6/2027 07:01")
    .replace("2027-01-07T08:00:00Z", "1/7/2027 08:00")
  io.save(payroll_file, file)

  desk = restart_behind(desk, backup)
  expect desk.waiting() == [2, 3]
  _ = desk.press(">")
  expect last_row().starts_with("2,2,Cy Young,")
}

// Returns what payroll gets after saving its file as `saved`, in that file or else in the next.
fn rows_added(edit desk: Desk, resave: Resave, saved: Str) -> List<List<Text>> {
  added = io.read_text(payroll_file).strip_prefix(saved) else panic("payroll's rows are kept")
  if resave.takes_lines() { return csv.rows(added, ',') }
  expect added.is_empty()
  desk.move_payroll_away()
  if io.exists(payroll_file) { csv.rows(pay_lines().join("\n"), ',') } else { [] }
}

type Calls = Int where 0 <= it <= 2

// The copy of board.json is made after the `sent` and `unsent` calls, and before the `missed` ones.
data Backup { sent: Calls, unsent: Calls, missed: Calls }

test "however payroll has saved its file, an older board gives each crew one line" (
  backup: Backup,
  resave: Resave,
  form: TimeForm,
) {
  // Two crews share a name, and the file has to quote or mark the others.
  names = ["King, Ada", "José", "José", "=Bo", `Cy "Red" Young`, "-Di; Jr", "Ed"]
  var desk = Desk.new()
  _ = desk.press("nElko\r")
  for at, name in names { _ = desk.press("a{at + 1}\r{name}\t7:00\t0\r") }

  _ = desk.press(">".repeat(backup.sent))
  Fs.denied = ["office/payroll.csv"]
  _ = desk.press(">".repeat(backup.unsent))
  older = io.read(board_file)
  Fs.denied = []
  _ = desk.press(">".repeat(backup.missed + 1))

  saved = resave.apply(form.apply(io.read_text(payroll_file)))
  io.save(payroll_file, saved)
  desk = restart_behind(desk, older)

  paid = backup.sent + backup.unsent + backup.missed + 1
  unpaid = List.filled_by(names.size - paid, at => paid + at + 1)
  expect desk.waiting() == unpaid

  _ = desk.press(">".repeat(names.size))
  expect rows_added(edit desk, resave, saved).map(row => row[..2].join(","))
    == unpaid.map(n => "{n},{n}")
}

test "a line whose times can't be read sends home only a crew with its number and name" {
  (row, waiting) = each(
    ("1,2,Cy Young", "1 3"),
    ("1,002, CY YOUNG ,Ogden,noon,2027-01-07T08:00:00Z", "1 3"),
    ("1,2,Cy Young,Elko,2027-01-06T07:02:00Z,noon", "1 3"),
    ("1,2,Ada King,Elko,noon,noon", "1 2 3"),
    ("1,4,Cy Young,Elko,noon,noon", "1 2 3"),
    ("1,2,Cy,Elko,noon,noon", "1 2 3"),
    ("1,2", "1 2 3"),
    ("1,2,,Elko,noon,noon", "1 2 3"),
    // These times can be read, and are of an earlier stay.
    ("1,2,Cy Young,Elko,2027-01-01T07:00:00Z,2027-01-02T07:00:00Z", "1 2 3"),
  )
  var desk = start_with_payroll("{old_header}{row}\n")
  expect desk.press("").contains(lost_board_warning)
  expect desk.waiting().map(number => "{number}").join(" ") == waiting
}

test "reformatting a line that the board knows of doesn't end its crew's next stay" (
  form: TimeForm,
) {
  var desk = Desk.at_elko()
  _ = desk.press(">a1\rPat Huxley\r")
  io.save(payroll_file, form.apply(io.read_text(payroll_file)))
  desk = restart(desk)
  expect not desk.press("").contains(lost_board_warning) and desk.waiting() == [2, 3, 1]
}

test "payroll's notes aren't taken for lines, and are kept" {
  notes = "2027,Total,,,,,,,539\n20270107,checked\n72057594037927936,x\n"
  var desk = Desk.at_elko()
  _ = desk.press(">")
  io.append_lines(payroll_file, notes)
  desk = restart(desk)
  expect desk.app.notice is none

  _ = desk.press(">")
  expect last_row().starts_with("2,2,Cy Young,") and io.read_text(payroll_file).contains(notes)
}

test "a note that begins with two whole numbers does count as a line" {
  var desk = start_with_payroll("{old_header}2027,3,checked\n")
  expect desk.press("").contains(lost_board_warning) and desk.waiting() == [1, 2, 3]
  _ = desk.press(">")
  expect last_row().starts_with("2028,1,Pat Huxley,")
}

// None of these is a whole number, though most have one in them.
table Remark    | text: Str {
  empty         | ""
  word          | "Total"
  date          | "2027-01-07"
  negative      | "-5"
  fraction      | "5.5"
  counted       | "5 crews"
  decimal_comma | "5,2"
  commas        | `5,2,"Cy"`
  semicolons    | `5;2;"Cy"`
  quoted        | "\"5\""
  several_lines | "Checked, so far:\n5,2,Cy Young,\n6;3;Ada King;\nJo"
}

// The note is a row that would send Cy Young home, but for a remark in its first or second cell.
data Note { number: Size, remark: Remark, is_in_first_cell: Bool, size: NoteSize }
type NoteSize = Int where 2 <= it <= 6

fn Note.cells(self) -> List<Text> {
  var cells: List<Text> = [
    "{@number}",
    "2",
    "Cy Young",
    "Elko",
    "2027-01-06T07:02:00Z",
    "2027-01-07T08:00:00Z",
  ]
  cells[if @is_in_first_cell { 0 } else { 1 }] = @remark.text
  cells.truncate(@size)
  cells
}

test "a row that isn't a line changes nothing on the board" (note: Note, resave: Resave) {
  var desk = Desk.at_elko()
  _ = desk.press(">")
  board = io.read_text(board_file)

  var rows = csv.rows(io.read_text(payroll_file), ','), file = ""
  rows.insert(each(1, 2), note.cells())
  for row in rows { csv.add_exact_row(edit file, row, ',') }
  saved = resave.apply(file)

  io.save(payroll_file, saved)
  desk = restart(desk)
  expect desk.app.notice is none and io.read_text(board_file) == board
  _ = desk.press(">")
  expect rows_added(edit desk, resave, saved) is [["2", "2", "Cy Young", ..]]
}

const last_number = 72_057_594_037_927_936

test "a call is refused when no line number is left, and nothing changes" {
  file = "{old_header}{last_number},8\n"
  var desk = start_with_payroll(file)
  files = copy Fs.files
  expect desk.press(">").contains("No pay line number is left")
  expect desk.waiting() == [1, 2, 3] and Fs.files == files
}

test "whatever line payroll has reached, a train gets the next number or calls nobody" (
  drawn: Size,
) {
  highest = each(drawn, last_number - 1, last_number - 2)
  file = "{old_header}{highest},8\n"
  var desk = start_with_payroll(file)
  _ = desk.press(">>>")

  calls = min(last_number - highest, 3)
  expect desk.waiting() == [1, 2, 3][calls..]
  expect csv.rows(io.read_text(payroll_file), ',')[2..].map(row => row[..2].join(","))
    == List.filled_by(calls, at => "{highest + at + 1},{at + 1}")
}
