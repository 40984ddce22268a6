// The warning about lines that were sent, and have since gone from payroll.csv.
import io
import system { FakeDisk }
import ./desks { Desk, restart }
import ./office_files { last_row, line_numbers, payroll_file }
import ./spreadsheets { Resave, TimeForm }

with Fs, Disk, FileInfo, FileControl = FakeDisk.new()

test "the clerk is told of a line that payroll's open copy wiped out, until the file is moved" {
  var desk = Desk.with_ogden()
  _ = desk.press(">")
  open_copy = io.read(payroll_file)
  _ = desk.press(">")
  io.save(payroll_file, open_copy)
  _ = desk.press(">")

  warning = "1 line is missing from payroll.csv: line 2."
  expect line_numbers() == [1, 3] and desk.warnings().starts_with(warning)
  desk = restart(desk)
  expect line_numbers() == [1, 3] and desk.warnings().starts_with(warning)

  io.rename(payroll_file, "january.csv")
  desk = restart(desk)
  expect desk.warnings() == "" and not io.exists(payroll_file)
}

test "a line doesn't count as wiped if the file has no lower one" {
  var desk = Desk.with_ogden()
  _ = desk.press(">>")
  rows = io.read_text(payroll_file).lines().map(row => "{row}\n")
  io.save(payroll_file, "{rows[0]}{rows[2]}")
  _ = desk.press(">")
  expect line_numbers() == [2, 3] and desk.warnings() == ""
}

test "however payroll has saved what's left, a start or a send finds just the wiped lines" (
  is_kept: [Bool; 3],
  resave: Resave,
  form: TimeForm,
) {
  set_time_limit(120s)
  var desk = Desk.with_ogden()
  _ = desk.press("a4\rBo\t7:00\t0\ra5\rDi\t7:00\t0\r>>>>")

  // Line 1 stays, the rest are sorted downwards, and the total isn't line 3.
  rows = io.read_text(payroll_file).lines().map(row => "{row}\n")
  left = [4, 3, 2].filter(line => is_kept[line - 2]).map(line => rows[line]).join("")
  io.save(payroll_file, resave.apply(form.apply("{rows[0]}{left}{rows[1]}3,Total\n")))

  // Line 5 doesn't count, whether it's added or has to wait.
  if each(false, true) { desk = restart(desk) } else { _ = desk.press(">") }
  wiped = [2, 3, 4].filter(line => not is_kept[line - 2])
  warnings = desk.warnings()
  expect warnings.contains("missing from") == not wiped.is_empty()
  if wiped is [lowest, ..] {
    expect warnings.contains("{wiped.size} line") and warnings.contains("line {lowest}.")
  }
}

test "the warning stays through a check that can't read the file, and goes once the line is back" {
  var desk = Desk.with_ogden()
  _ = desk.press(">>")
  (whole, rows) = (io.read(payroll_file), io.read_text(payroll_file).lines().map(row => "{row}\n"))
  io.save(payroll_file, "{rows[0]}{rows[1]}")
  desk = restart(desk)

  if each(false, true) { Fs.denied = ["office/payroll.csv"] } else { io.save(payroll_file, "PK") }
  _ = desk.press(">")
  expect desk.warnings().contains("still have to be sent") and desk.warnings().contains("line 2.")

  Fs.denied = []
  io.save(payroll_file, whole)
  desk.session.advance(5s)
  expect desk.warnings() == "" and line_numbers() == [1, 2, 3]
}

test "a line between two stray quotes counts as wiped, and the next is still added" {
  var desk = Desk.with_ogden()
  _ = desk.press(">>")
  file = "{io.read_text(payroll_file).replace("\n2,", "\nditto,\"\n2,")}ditto,\"\n"
  io.save(payroll_file, file)
  _ = desk.press(">")
  expect last_row().starts_with("3,3,Ada King,")
  expect io.read_text(payroll_file) == "{file}{last_row()}\n"
  expect desk.warnings() == "1 line is missing from payroll.csv: line 2. Tell payroll."
}

test "only a call's own line is looked for, and any row with its number will do" {
  var desk = Desk.with_ogden()
  expect desk.press(">><\r!").contains("Took back line 2. Cy Young")
  rows = io.read_text(payroll_file).lines().map(row => "{row}\n")

  io.save(payroll_file, "{rows[0]}{rows[1]}{rows[2]}")
  desk = restart(desk)
  expect desk.warnings() == "" and desk.app.notice is none

  io.save(payroll_file, "{rows[0]}{rows[1]}{rows[3]}")
  desk = restart(desk)
  expect desk.warnings() == "1 line is missing from payroll.csv: line 2. Tell payroll."

  io.append_lines(payroll_file, "2,2\n")
  desk = restart(desk)
  expect desk.warnings() == "" and desk.app.notice is none
}
