// Taking a call back, from the clerk's keys to payroll's file.
import csv
import io
import system { FakeDisk }
import extra/term_ui as ui
import ./desks { Desk, down, escape, name_keys, restart }
import ./office_files { board_file, old_header, pay_lines, payroll_file }

with Fs, Disk, FileInfo, FileControl = FakeDisk.new()

const pat = "1,Pat Huxley,Elko,2027-01-06T07:01:00Z,2027-01-07T08:00:00Z"

// Expects `!` to be refused for the call that these keys select in the list.
fn Desk.expect_refusal(edit self, keys: Str, reason: Str) {
  _ = @press("<{keys}\r")
  (files, board) = (copy Fs.files, @app.office.board.to_json())
  expect @press("!").contains(reason)
  expect Fs.files == files and @app.office.board.to_json() == board
  _ = @press("{escape}{escape}")
}

test "a crew whose call is taken back has its old turn, and is paid once from its old arrival" {
  var desk = Desk.at_elko()
  expect desk.press("><").contains("1 Pat Huxley 1 Elko 2027-01-07 08:00 539")
  question = desk.press("Huxley\ry\r")
  expect question.contains("Take back the call of Pat Huxley (1) from Elko?")
  expect question.contains("line 1, and its pay of 539 min.")
  expect desk.waiting() == [2, 3] and pay_lines().size == 1

  screen = desk.press("!")
  expect screen.contains("Elko (3 waiting)\n> Pat Huxley 1 2027-01-06 07:01 rested 24:59 539\n")
  expect screen.contains("Took back line 1. Pat Huxley (1) is waiting at Elko.")
  expect ui.highlighted_text(desk.frame()).contains("Pat Huxley")
  expect pay_lines() == ["1,{pat},1499,960,539,", "2,{pat},-1499,960,-539,cancels 1"]

  desk.now += 30
  _ = desk.press(">")
  expect pay_lines()[2].starts_with("3,1,") and pay_lines()[2].ends_with(",1529,960,569,")
  rows = csv.rows(io.read_text(payroll_file), ',')[1..]
  expect rows.sum(row => row[8].to_int() else panic("pay is a number")) == 569
}

test "a call is cancelled at its own threshold, only once, and later calls of others stand" {
  var desk = Desk.at_elko()
  _ = desk.press(">>")
  desk = restart(desk)
  desk.app.office.change(board => board.terms.threshold = 20 * 60)
  _ = desk.press("<")
  expect desk.listed() == [2, 1]
  _ = desk.press(each("hux", "1"))
  expect desk.listed() == [1]

  expect desk.press("\r!").contains("> Pat Huxley 1 2027-01-06 07:01 rested 24:59 299\nAda King")
  expect desk.waiting() == [1, 3] and pay_lines()[2] == "3,{pat},-1499,960,-539,cancels 1"

  _ = desk.press("<")
  expect desk.dialog_rows()[2..5] == [
    "2 Cy Young 2 Elko 2027-01-07 08:00 538",
    "1 Pat Huxley 1 Elko 2027-01-07 08:00 539 taken back",
    "",
  ]
  _ = desk.press(escape)
  desk.expect_refusal(down, "already taken back")
}

test "a crew's calls are taken back from the latest, and only while it's home" {
  var desk = Desk.at_elko()
  _ = desk.press(">nOgden\ra1\rPat Huxley\t\t0:00\r")
  desk.expect_refusal("", "waiting at Ogden")
  _ = desk.press(">")
  expect pay_lines()[1].ends_with(",0,960,0,")
  desk.expect_refusal(down, "has a later call that stands")

  expect desk.press("<\r!").contains("Ogden (1 waiting)\n> Pat Huxley 1 2027-01-07 08:00 rested")
  expect pay_lines()[2].starts_with("3,") and pay_lines()[2].ends_with(",0,960,0,cancels 2")
  expect desk.press("x!a1\rPat Huxley\t7:59\r")
    .contains("before its last call, at 2027-01-07 08:00")

  expect desk.press("{escape}<{down}\r!").contains("Elko (3 waiting)\n> Pat Huxley")
  expect pay_lines()[3] == "4,{pat},-1499,960,-539,cancels 1"
}

test "a crew goes back to the terminal that has the name now, whatever its capitals" {
  var desk = Desk.at_elko()
  _ = desk.press(">>>x!")
  desk.expect_refusal("", "That terminal was removed. Add Elko with n first.")
  expect desk.press("nELKO\r<\r!")
    .contains("ELKO (1 waiting)\n> Ada King 3 2027-01-06 07:03 rested 24:57 537\n")
  expect pay_lines()[3].starts_with("4,3,Ada King,Elko,")
  expect pay_lines()[3].ends_with(",-1497,960,-537,cancels 3")
}

test "a cancelling line waits with the board while payroll.csv can't be written" {
  var desk = Desk.at_elko()
  io.make_folders(payroll_file)
  expect desk.press("><\r!").contains("still have to be sent")
  io.remove(payroll_file)
  desk = restart(desk)
  expect desk.waiting() == [1, 2, 3] and io.read_text(payroll_file).starts_with("line,")
  expect pay_lines() == ["1,{pat},1499,960,539,", "2,{pat},-1499,960,-539,cancels 1"]
}

test "a call that was made while the clock was ahead can be taken back" {
  var desk = Desk.at_elko()
  desk.now += 24 * 60
  _ = desk.press(">")
  desk.now -= 24 * 60
  _ = desk.press("<\r!>")
  [call, cancelling, again] = pay_lines() else panic("there are three lines")
  expect call.ends_with(",1979,") and cancelling.ends_with(",-2939,960,-1979,cancels 1")
  expect again == "3,{pat},1499,960,539,"
}

test "a call whose crew arrived while the clock was ahead can be taken back" {
  var desk = Desk.new()
  desk.now += 24 * 60
  _ = desk.press("nElko\ra7\rAda\t\t0\r>")
  desk.now -= 24 * 60
  expect desk.press("<\r!").contains("Ada 7 2027-01-08 08:00 24:00 0:00 0")
  desk = restart(desk)
  expect desk.waiting() == [7]
}

test "a folder from before there was a list opens as it was, and its new calls can be taken back" {
  file = "{old_header}1,{pat},1499,960,539\n"
  board = [
    `{"terms":{"usual_rest":600,"threshold":960},"terminals":[{"name":"Elko","crews":[`,
    `{"number":2,"name":"Cy Young","arrived":29986982,"rest":600},`,
    `{"number":3,"name":"Ada King","arrived":29986983,"rest":600}]}],`,
    `"last_called":[[1,29988480]],"line_count":1,"unsent":[]}`,
  ].join("")
  io.make_folders("office")
  io.save(board_file, board)
  io.save(payroll_file, file)

  var desk = Desk.new()
  expect desk.app.notice is none and desk.press("<").contains("There are no calls to list.")
  expect desk.press("\r!{escape}a1\rPat Huxley\t7:59\r").contains("before its last call")
  _ = desk.press("{escape}><\r!")
  cy = "2,Cy Young,Elko,2027-01-06T07:02:00Z,2027-01-07T08:00:00Z"
  expect io.read_text(payroll_file)
    == "{file}2,{cy},1498,960,538,\n3,{cy},-1498,960,-538,cancels 2\n"
}

test "a call stands if no line number is left, or the board can't be saved" {
  var desk = Desk.at_elko()
  _ = desk.press(">")
  if each(false, true) {
    desk.app.office.change(board => board.skip_past_line(Size.largest()))
    desk.expect_refusal("", "No pay line number is left")
  } else {
    Fs.free_bytes = 0
    desk.expect_refusal("", "Not done, since the board can't be saved")
  }
}

test "the next train leaves from the terminal that the crew went back to" {
  var desk = Desk.at_elko()
  _ = desk.press("nAlturas\ra4\rBo\t\t0\r>{down}><bo\r!")
  expect desk.press(">").contains("Called Bo (4) home from Alturas.")
}

test "only ! answers the question, and Esc goes back to the list as it was" {
  var desk = Desk.at_elko()
  list = desk.press(">>><y{down}")
  question = desk.press("\r")
  expect question.contains("the call of Pat Huxley")
  for key in "{name_keys}<>1".chars { expect desk.press("{key}") == question }
  expect desk.press(escape) == list
  _ = desk.press("!{escape}!")
  expect desk.waiting().is_empty() and not desk.session.has_quit()
}

test "no name that's typed on the board or in the list takes a call back" (
  choices: List<u8>,
  start: u8,
) {
  var desk = Desk.at_elko()
  keys = name_keys.char_list()
  name = choices.first_items(30).map(choice => "{keys[choice % keys.size]}").join("")
  first_keys = ["", "<", "<\r", "<hux"][start % 4]
  for typed in [">{first_keys}{name}", "\r"] {
    _ = desk.press(typed)
    expect desk.waiting() == [2, 3] and pay_lines().size == 1
  }
}
