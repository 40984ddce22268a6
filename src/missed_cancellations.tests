// What an older or lost board makes of the calls that payroll.csv shows were taken back.
import csv
import io
import random
import system { FakeDisk }
import zone { Zone }
import ./desks { Desk, down, escape, home, restart, restart_behind }
import ./minutes { Minute, time_text }
import ./office_files { board_file, last_row, payroll_file }
import ./spreadsheets { Resave, TimeForm }

with Fs, Disk, FileInfo, FileControl = FakeDisk.new()

const pat = "1,Pat Huxley,Elko,2027-01-06T07:01:00Z,2027-01-07T08:00:00Z"
const pat_arrives = "a1\rPat Huxley\t2027-01-06 7:01\r"

test "a call that was cancelled counts as never made, however payroll has saved its file" (
  resave: Resave,
  form: TimeForm,
) {
  set_time_limit(120s)
  var desk = Desk.at_elko()
  before_call = io.read(board_file)
  _ = desk.press(">")
  after_call = io.read(board_file)
  _ = desk.press("<\r!")
  io.save(payroll_file, resave.apply(form.apply(io.read_text(payroll_file))))

  match each(0..3) {
    0 => {
      desk = restart_behind(desk, before_call)
      expect desk.waiting() == [1, 2, 3] and desk.listed().is_empty()
    }
    1 => {
      desk = restart_behind(desk, after_call)
      expect desk.waiting() == [1, 2, 3] and desk.press("<").contains("539 taken back")
      expect desk.press("\r!").contains("already taken back")
    }
    else => {
      desk = restart_behind(desk, none)
      expect desk.press("nElko\r{pat_arrives}").contains("Pat Huxley (1) is waiting")
    }
  }

  _ = desk.press("{escape}{escape}>")
  if not resave.takes_lines() { desk.move_payroll_away() }
  expect last_row() == "3,{pat},1499,960,539,"
}

test "a listed call's crew doesn't go back if it's waiting, was called again or has no terminal" {
  (before_copy, after_copy, waiting) = each(
    (">nOgden\ra1\rPat Huxley\r", "x!<\r!", "2 3 1"),
    (">", "<\r!>", "2 3"),
    (">>>x!", "nElko\r<hux\r!", ""),
    // The call that came after was cancelled too.
    (">", "<\r!><\r!", "1 2 3"),
  )
  var desk = Desk.at_elko()
  _ = desk.press(before_copy)
  backup = io.read(board_file)
  _ = desk.press(after_copy)

  desk = restart_behind(desk, backup)
  expect desk.waiting().map(number => "{number}").join(" ") == waiting
  expect desk.press("<hux").contains("539 taken back")
}

test "a crew that was called again stays home, though the clock was ahead for its first stay" {
  var desk = Desk.new()
  desk.now += 24 * 60
  _ = desk.press("nElko\ra7\rAda\t\t0\r>")
  backup = io.read(board_file)
  desk.now -= 24 * 60
  _ = desk.press("<\r!x!a7\rAda\t7:00\t0\r>")

  desk = restart_behind(desk, backup)
  expect desk.waiting().is_empty()
  expect desk.press("a7\rAda\t7:59\r").contains("before its last call, at 2027-01-07 08:00")
  expect desk.press("{escape}a7\rAda\r").contains("Ada (7) is waiting")
}

test "a crew with two cancelled calls goes back to the one that was cancelled last" {
  var desk = Desk.at_elko()
  _ = desk.press(">nOgden\ra1\rPat Huxley\t\t0\r>")
  backup = io.read(board_file)
  _ = desk.press("<\r!x!<{down}\r!")

  // Payroll may have sorted its file.
  rows = io.read_text(payroll_file).lines().map(row => Text(row))
  io.save(payroll_file, each(rows, rows.reversed()).join("\n"))
  desk = restart_behind(desk, backup)
  expect desk.press("").contains("Elko (3 waiting)\n> Pat Huxley 1 2027-01-06 07:01")
}

test "a missed call counts as a later one, even in the same minute or if it can't be read" {
  var desk = Desk.at_elko()
  _ = desk.press(">")
  row = each(
    "2,1,Pat Huxley,Elko,2027-01-07T08:00:00Z,2027-01-07T08:00:00Z,0,960,0,",
    "2,1,P. Huxley,Elko,noon,noon,0,960,0,",
    "2,1",
    // Only a line that takes time away cancels, and only with its note.
    "2,{pat},1499,960,539,cancels 1",
    "2,{pat},-1499,960,-539,paid",
  )
  io.append_lines(payroll_file, "{row}\n")

  // The second start has only board.json to go by.
  desk = restart_behind(desk, io.read(board_file))
  io.remove(payroll_file)
  desk = restart_behind(desk, io.read(board_file))
  expect desk.press("<\r!").contains("has a later call that stands") and desk.waiting() == [2, 3]
}

test "a missed call stops counting once a later start finds that it was cancelled" {
  var desk = Desk.at_elko()
  _ = desk.press(">")
  older = io.read(board_file)
  desk.now += 30
  _ = desk.press("a1\rPat Huxley\t8:10\t0\r>>>")
  io.append_lines(payroll_file, each("", TimeForm.american.apply(last_row())))

  desk = restart_behind(desk, older)
  io.append_lines(payroll_file, "5,1,Pat Huxley,Elko,noon,noon,-20,960,0,cancels 4\n")
  desk = restart_behind(desk, io.read(board_file))
  expect desk.waiting().is_empty()
  expect desk.press("a1\rPat Huxley\t7:59\r").contains("before its last call, at 2027-01-07 08:00")
  expect desk.press("{escape}<\r!").contains("Took back line 1.")
}

test "a line doesn't cancel another crew's call that has the number" {
  var desk = Desk.at_elko()
  _ = desk.press(">")
  io.append_lines(payroll_file, "2,8,Bo,Elko,noon,noon,-1499,960,-539,cancels 1\n")
  desk = restart_behind(desk, io.read(board_file))
  expect desk.waiting() == [2, 3] and not desk.press("<").contains("taken back")
}

test "a crew goes back though more calls were missed than the list holds" {
  var desk = Desk.at_elko()
  _ = desk.press(">")
  backup = io.read(board_file)
  _ = desk.press("<\r!")
  io.append_lines(payroll_file, List.filled_by(600, at => "{at + 3},8,Bo\n").join(""))
  desk = restart_behind(desk, backup)
  expect desk.waiting() == [1, 2, 3]
}

test "a file with only a cancelling line, whose times were reformatted, can be read" {
  var desk = Desk.at_elko()
  _ = desk.press("><\r!")
  io.save(payroll_file, TimeForm.american.apply(last_row()))
  desk = restart_behind(desk, none)
  expect desk.app.office.board.line_count == 2
}

// Few crews and short times, so that they're often called again, and in the same minute.
fn busy_keys(edit rng: random.Rng, now: Minute) -> Text {
  match rng.below(8) {
    0..=2 => "a{rng.below(3)}\rAda\t{time_text(now - rng.below(4), Zone.new_utc())}\t0\r{escape}"
    3 | 4 => ">"
    5 | 6 => "<{down.repeat(rng.below(3))}\r!{escape}{escape}"
    else => "{home}{down}x!{escape}nElko\r{escape}"
  }
}

test "whichever copies of board.json are put back, nothing is cancelled or paid twice" (seed: u64) {
  set_time_limit(120s)
  var rng = random.new(seed), desk = Desk.new(), now = desk.now
  _ = desk.press("nElko\r")
  var backups = List<List<u8>>()
  for _ in 0..40 {
    now += rng.below(4) - 1  // It sometimes goes back.
    desk.now = now
    _ = desk.press(busy_keys(edit rng, now))
    backups.push(io.read(board_file))
    if rng.below(6) == 0 {
      io.save(board_file, backups[rng.below(backups.size)])
      desk = restart(desk)
    }
  }

  if not io.exists(payroll_file) { return }
  var standing = List<List<Text>>()
  for at, row in csv.rows(io.read_text(payroll_file), ',')[1..] {
    expect row[0] == "{at + 1}"
    if row[9].strip_prefix("cancels ") is some(number) {
      found = standing.find_where(call => call[0] == number) else panic("only a call that stands")
      expect standing.remove(found)[1..6] == row[1..6]
    } else {
      expect standing.all(call => call[1] != row[1] or call[5] <= row[4])
      standing.push(row)
    }
  }
}
