// What becomes of new lines, once payroll has changed its file while the board is open.
import csv
import io
import random
import system { FakeDisk }
import ./crews { Crew, Name }
import ./desks { Desk, restart }
import ./histories { PayLine }
import ./office_files { header, old_header, payroll_file }
import ./payroll
import ./spreadsheets { Encoding, Resave, read_as_payroll }

with Fs, Disk, FileInfo, FileControl = FakeDisk.new()

const cy_row = "2,2,Cy Young,Elko,2027-01-06T07:02:00Z,2027-01-07T08:00:00Z,1498,960,538,\n"
const ada_row = "3,3,Ada King,Elko,2027-01-06T07:03:00Z,2027-01-07T08:00:00Z,1497,960,537,\n"

test "a file that payroll has emptied gets the header as its first row" {
  var desk = Desk.with_ogden()
  _ = desk.press(">")
  io.save(payroll_file, each("\n", "\r\n", "\u{feff}"))
  _ = desk.press(">>")
  expect io.read_text(payroll_file) == "{header}{cy_row}{ada_row}" and desk.warnings() == ""
}

test "lines are kept from a file where payroll couldn't read them, until it's moved away" {
  var desk = Desk.with_ogden()
  _ = desk.press(">")
  file = io.read_text(payroll_file)
  (saved, reason): (List<u8>, Str) = match each(0..6) {
    0 => (Encoding.utf16_little_endian.apply(file), "header")
    1 => (file.replace(",", ";").into_bytes(), "header")
    2 => (file.replace(",", "\t").into_bytes(), "header")
    3 => (file.replace(",pay_", ",rate,pay_").replace(",539", ",0.5,539").into_bytes(), "header")
    4 => (copy file.trim_prefix(header).bytes, "header")
    else => (concat([file, "\"checked by Sue\n"]), "quote")
  }

  io.save(payroll_file, saved)
  _ = desk.press(">>")
  desk.session.advance(5s)
  expect desk.waiting().is_empty() and io.read(payroll_file) == saved
  expect desk.warnings().contains(reason) and desk.warnings().contains("Move the file away.")

  io.rename(payroll_file, "january.csv")
  desk = restart(desk)
  expect io.read_text(payroll_file) == "{header}{cy_row}{ada_row}"
  expect desk.warnings() == "" and desk.app.notice is none
}

test "lines are added to a file where payroll can still read them" {
  var desk = Desk.with_ogden()
  _ = desk.press(">")
  file = io.read_text(payroll_file)
  saved: List<u8> = match each(0..5) {
    0 => {
      rows = csv.rows(file, ',').map(row => "\"{row.join(`","`)}\"\r\n")
      concat(["\u{feff}", rows.join("")])
    }
    1 => file.replace(",note", ",note,rate").replace(",539,", ",539,,0.5").into_bytes()
    2 => concat(["January\n", file])
    3 => concat([file, "6\" of snow\n"])
    else => concat([file, "caf", [0xe9, '\n']])  // as Windows-1252 has café
  }

  io.save(payroll_file, saved)
  _ = desk.press(">>")
  expect io.read(payroll_file) == concat([saved, cy_row, ada_row]) and desk.warnings() == ""
}

fn column_names() -> List<Text> { header.split(',').list()[..9].map(name => Text(name)) }

// Returns the header's first nine cells, some in quotes, and often with a slip.
fn drawn_header(edit rng: random.Rng) -> Text {
  var cells = column_names().map(name => if rng.below(3) == 0 { "\"{name}\"" } else { name })
  at = rng.below(9)
  match rng.below(12) {
    0 => _ = cells.remove(at)
    1 => cells.insert(at, "rate")
    2 => cells.swap(at, (at + 1) % 9)
    3 => cells[at] = cells[at].upper_ascii()
    4 => cells[at] = " {cells[at]}"
    5 => return cells.join([";", "\t"][at % 2])
    else => {}
  }

  cells.join(",")
}

fn drawn_file(edit rng: random.Rng) -> Text {
  pieces: [Str; 12] = [
    "\n",
    "\n",
    "\n",
    "\r\n",
    "\r",
    ",",
    ",",
    "\"",
    "\"\"",
    ";",
    "é x",
    "\u{feff}",
  ]
  var file = ""
  for _ in 0..rng.below(6) { file.add(pieces[rng.below(pieces.size)]) }
  file.add(drawn_header(edit rng))
  for _ in 0..rng.below(10) { file.add(pieces[rng.below(pieces.size)]) }
  file
}

test "a line is added just where payroll can read it, and any other file is left as it is" (
  seed: u64,
  name: Name,
) {
  var rng = random.new(seed)
  crew = Crew { number: 7, name: "A {name}", arrived: 0, rest: 0 }
  line = PayLine { number: 2, crew, station: "Elko, East", called: 1005, threshold: 960, pay: 45 }
  io.make_folders("office")
  for _ in 0..10 {
    encoding = Encoding.all[[0, 0, 0, 0, 1, 1, 2, 3][rng.below(8)]]
    file = encoding.apply(drawn_file(edit rng))
    io.save(payroll_file, file)
    var is_sent = true
    payroll.send(payroll_file, [line]) catch _ { is_sent = false }

    if read_as_payroll(file) is some(rows) and rows.any(row => row.starts_with(column_names())) {
      after = read_as_payroll(io.read(payroll_file)) else panic("no quote is left open")
      expect is_sent and after.starts_with(rows) and after.size == rows.size + 1
      expect after[rows.size] is ["2", "7", _, "Elko, East", _, _, "1005", "960", "45", ""]
    } else {
      expect not is_sent and io.read(payroll_file) == file
    }
  }
}

test "whatever form the file has, the board lets go of just the lines that are in it" (
  resave: Resave,
) {
  var desk = Desk.with_ogden()
  Fs.denied = ["office/payroll.csv"]
  _ = desk.press(">>>")
  Fs.denied = []

  // As if a crash had come just after these were sent.
  (unsent, found) = (copy desk.app.office.board.unsent, each(1..=3))
  payroll.send(payroll_file, unsent[..found])
  saved = resave.apply(io.read_text(payroll_file))
  io.save(payroll_file, saved)

  desk = restart(desk)
  is_sent = resave.takes_lines() or found == 3
  expect desk.app.office.board.unsent == if is_sent { [] } else { unsent[found..] }
  expect (desk.warnings() == "") == is_sent
  expect resave.takes_lines() or io.read_text(payroll_file) == saved
}

test "a line reaches payroll though another crew's line has its number" {
  var desk = Desk.at_elko()
  file = "{old_header}1,8,Bo,Elko,2027-01-06T07:01:00Z,2027-01-07T08:00:00Z,1499,960,539\n"
  io.save(payroll_file, file)
  _ = desk.press(">")
  expect io.read_text(payroll_file)
    == "{file}1,1,Pat Huxley,Elko,2027-01-06T07:01:00Z,2027-01-07T08:00:00Z,1499,960,539,\n"
}

test "a second stray quote closes the first, and the line that was kept goes in below both" {
  var desk = Desk.with_ogden()
  _ = desk.press(">")
  io.append_lines(payroll_file, "ditto,\"\n")
  _ = desk.press(">")
  expect desk.warnings().contains("quote that's never closed")

  io.append_lines(payroll_file, "ditto,\"\n")
  desk.session.advance(5s)
  expect desk.warnings() == ""
  expect io.read_text(payroll_file).ends_with(",539,\nditto,\"\nditto,\"\n{cy_row}")
}
