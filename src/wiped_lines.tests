// The warning about lines that were sent, and that payroll.csv has since lost.
import io
import system { FakeDisk }
import ./desks { Desk, pay_lines, restart }

with Fs, Disk, FileInfo, FileControl = FakeDisk.new()

const payroll_file: Path = "office/payroll.csv"

fn line_numbers() -> Text { pay_lines().map(row => row.cut(',').0).join(" ") }

test "the clerk is told of a line that payroll's open copy wiped out, until the file is moved" {
  var desk = Desk.with_ogden()
  _ = desk.press(">")
  open_copy = io.read(payroll_file)
  _ = desk.press(">")
  io.save(payroll_file, open_copy)
  _ = desk.press(">")

  warning = "1 line is missing from payroll.csv: line 2."
  expect line_numbers() == "1 3" and desk.warnings().starts_with(warning)
  desk = restart(desk)
  expect line_numbers() == "1 3" and desk.warnings().starts_with(warning)

  io.rename(payroll_file, "january.csv")
  desk = restart(desk)
  expect desk.warnings() == "" and not io.exists(payroll_file)
}

test "a line isn't missing if the file has no lower one" {
  var desk = Desk.with_ogden()
  _ = desk.press(">>")
  rows = io.read_text(payroll_file).lines().map(row => "{row}\n")
  io.save(payroll_file, "{rows[0]}{rows[2]}")
  _ = desk.press(">")
  expect line_numbers() == "2 3" and desk.warnings() == ""
}
