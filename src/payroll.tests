import ./crews { Crew, Name }
import ./office_files { old_header }
import ./spreadsheets { Encoding, Resave, TimeForm }

fn line_for(number: Size, name: Name) -> PayLine {
  crew = Crew { number: 7, name, arrived: 29_988_480, rest: 600 }
  PayLine { number, crew, station: "Elko", called: crew.arrived + 1005, threshold: 960, pay: 45 }
}

fn sent_after(file: [u8], known: Size) -> List<SentLine> {
  text = file.utf8_lossy()
  lines_after(rows_in(text), known)
}

const ada_row = "1,7,Ada,Elko,2027-01-07T08:00:00Z,2027-01-08T00:45:00Z,1005,960,45,\n"

// As it was written before lines had a note.
const old_ada_row = "1,7,Ada,Elko,2027-01-07T08:00:00Z,2027-01-08T00:45:00Z,1005,960,45\n"

test "a new file begins with the header" {
  expect with_lines([], [line_for(1, "Ada")]) == "{header}{ada_row}"
  expect header == old_header.replace("\n", ",note\n")
}

fn blank_text(choices: [u8]) -> Text {
  blanks = " \t\r\n\x0b\x0c\u{a0}\u{3000}\u{feff}".char_list()
  choices.map(choice => "{blanks[choice % blanks.size]}").join("")
}

test "a file with nothing to see in it is started afresh" (choices: List<u8>, encoding: Encoding) {
  expect with_lines(encoding.apply(blank_text(choices)), [line_for(1, "Ada")])
    == "{header}{ada_row}"
}

test "a file with anything but blanks in it isn't started afresh" (
  choices: List<u8>,
  encoding: Encoding,
) {
  // In UTF-16, both of a dagger's bytes are those of a space.
  blank = blank_text(choices)
  file = encoding.apply("{blank}{each("x", ",", "\x00", "†")}{blank}")
  expect with_lines(file, [line_for(1, "Ada")]) fails Unfit { flaw: :no_header, .. }
}

test "an old file keeps its header, and its lines of nine cells still count" {
  file = "{old_header}{old_ada_row}"
  second = line_for(2, "Bo")
  expect with_lines(file, [line_for(1, "Ada"), second]) == "{file}{row_of(second)}"
  expect sent_after(file, 0) == sent_after("{header}{ada_row}", 0)
}

test "a line that's there already isn't repeated" {
  once = with_lines([], [line_for(1, "Ada")])
  expect with_lines(once, [line_for(1, "Ada")]) == once
}

test "several lines are added in order, apart from any that are there" {
  lines = [1, 2, 3].map(number => line_for(number, "Ada"))
  rest_of_row = ada_row.trim_prefix("1")
  expect with_lines(with_lines([], lines[..each(0..=3)]), lines)
    == "{header}1{rest_of_row}2{rest_of_row}3{rest_of_row}"
}

test "line 1 isn't mistaken for line 11" {
  eleven = with_lines([], [line_for(11, "Ada")])
  expect with_lines(eleven, [line_for(1, "Ada")]) == "{header}1{ada_row}{ada_row}"
}

test "what's in the file is kept, even with no line ending" {
  file = "{header}checked by Jo"
  expect with_lines(file, [line_for(1, "Ada")]) == "{file}\n{ada_row}"
}

test "a last line that has lost its line ending isn't repeated, even below a stray quote" (
  line: PayLine,
) {
  note = each("Jo", `5" of snow`, `Jo;"checked`, "Jo\t\"checked", `"Jo"s"`)
  file = "{header}{note}\n{row_of(line)}"
  expect with_lines(file.trim_suffix("\n"), [line]) == file
}

test "a spreadsheet won't run a name" { expect row_of(line_for(1, "=1+1")).contains("'=1+1") }

test "no name disturbs the other cells" (name: Name) {
  [cells] = csv.rows(row_of(line_for(1, name)), ',') else panic("a line is one row")
  expect cells.size == 10 and csv.unescape_formula(cells[2]) == name and cells[8..] == ["45", ""]
}

test "each cell has its own value, however large" (line: PayLine) {
  [cells] = csv.rows(row_of(line), ',') else panic("a line is one row")
  sign = if line.cancels is none { 1 } else { -1 }
  (held, pay) = (sign * max(line.called - line.crew.arrived, 0), sign * line.pay)
  expect [0, 1, 6, 7, 8].map(at => cells[at].to_int())
    == [line.number, line.crew.number, held, line.threshold, pay].map(value => some(Int(value)))
  expect csv.unescape_formula(cells[3]) == line.station
  expect time.parse(cells[4])?.seconds() == line.crew.arrived * 60
  expect time.parse(cells[5])?.seconds() == line.called * 60
  expect cells[9] == (line.cancels.map(number => "cancels {number}") else "")
}

test "a line's number, crew and call are read back" (line: PayLine) {
  crew = line.crew.number
  call: Call = if line.cancels is some(number) {
    :cancelled(crew, number)
  } else {
    :made(crew, :dated(line.called))
  }

  sent = SentLine { number: line.number, call }

  expect sent_after(with_lines([], [line]), 0) == if line.number > 0 { [sent] } else { [] }
  expect sent_after(with_lines([], [line]), line.number).is_empty()
}

test "lines are still read back once payroll has edited the file" {
  row = each(
    "4,7,Ada,Elko,2027-01-07T08:00:00Z,2027-01-08T00:45:00Z\r",
    `"4","7","King, Ada","Elko","2027-01-07T08:00:00Z","2027-01-08T00:45:00Z","1005","960","45"`,
    "4,7,Ada,Elko,2027-01-07T08:00:00Z,2027-01-08T00:45:00Z,1005,960,45,paid",
  )
  expect sent_after("{header}checked by Jo\n\n{row}\n{ada_row}", 1)
    == [SentLine { number: 4, call: :made(7, :dated(29_988_480 + 1005)) }]
}

test "a line that can't be read still has its number" {
  row = each("4,7", "4, 7", `4,7,"Ada`, "4,7\n4,7,,")
  expect sent_after("{header}{row}\n", 0)
    == [SentLine { number: 4, call: :made(7, :undated(none)) }]
  expect sent_after("{header}4,99999999999999999999,Ada\n", 0)
    == [SentLine { number: 4, call: none }]
}

test "a note with a stray quote, or with several lines in a cell, hides no line" {
  note = each(`Jo,"checked`, `5" of snow`, "Jo,\"checked\r\nagain\"")
  name = each("Ada", "King, Ada")
  file = "{header}{note}\n{row_of(line_for(1, name))}{note}\n{row_of(line_for(2, name))}"
  expect sent_after(file, 0).map(line => line.number) == [1, 2]
}

test "a line whose times can't be read still has its crew's number and name" (name: Name) {
  row = TimeForm.american.apply(row_of(line_for(4, name)))
  expect sent_after("{header}{row}", 0) == [SentLine { number: 4, call: :made(7, :undated(name)) }]
}

test "no file causes a panic" (contents: List<u8>) {
  _ = sent_after(concat([each("4,", "4,7,", "4,7,\""), contents]), 0)
  _ = is_blank(contents)
  _ = flaw_in(contents)
}

// Expects the file to gain the lines after the first `sent`, unless payroll couldn't read them.
fn expect_the_rest(resave: Resave, form: TimeForm, lines: [PayLine], sent: Size) {
  saved = resave.apply(form.apply(with_lines([], lines[..sent]).utf8_lossy()))
  contents = with_lines(saved, lines) catch unfit {
    expect not resave.takes_lines() and sent < lines.size and unfit.present == lines[..sent]
    return
  }

  expect contents.starts_with(saved) and (resave.takes_lines() or contents == saved)
  expect contents[saved.size..].trim_start() == lines[sent..].map(row_of).join("")
}

test "however payroll has saved the file, it gains just the lines that it didn't have" (
  resave: Resave,
  form: TimeForm,
) {
  lines = [1, 2, 3].map(number => line_for(number, "Ada"))
  expect_the_rest(resave, form, lines, each(1..=3))
}

test "a line isn't left out for another that has its number" {
  line = line_for(1, "Ada")
  other = each(
    PayLine { ..line, crew: Crew { ..line.crew, number: 8 } },
    PayLine { ..line, called: line.called + 1 },
  )
  expect with_lines(with_lines([], [other]), [line]) == "{header}{row_of(other)}{ada_row}"
}

test "a line isn't left out for a row that differs in one cell" (form: TimeForm) {
  at = each(0..9)
  var cells = ada_row.trim().split(',').map(cell => Text(cell))
  cells[at].add("0")

  // Once both times have been reformatted, nothing can be told from them.
  row = "{cells.join(",")}\n"
  saved = if at is 4 | 5 { row } else { form.apply(row) }
  expect with_lines("{header}{saved}", [line_for(1, "Ada")]) == "{header}{saved}{ada_row}"
}

test "a line that was cut short is sent again, whole" {
  cut = ada_row.first_bytes(each(1..old_ada_row.size - 1))
  expect with_lines("{header}{cut}", [line_for(1, "Ada")]) == "{header}{cut}\n{ada_row}"
}

fn cancelling(line: PayLine) -> PayLine {
  PayLine { ..line, number: line.number + 1, cancels: line.number }
}

fn with_no_time_held(line: PayLine) -> PayLine {
  PayLine { ..line, called: line.crew.arrived, pay: 0 }
}

test "a cancelling line has plain negative numbers, and a zero stays 0" {
  line = line_for(1, "Ada")
  expect row_of(cancelling(line))
    == "2,7,Ada,Elko,2027-01-07T08:00:00Z,2027-01-08T00:45:00Z,-1005,960,-45,cancels 1\n"
  expect row_of(cancelling(PayLine { ..line, pay: 0 })).ends_with(",-1005,960,0,cancels 1\n")
  expect row_of(cancelling(with_no_time_held(line))).ends_with(",0,960,0,cancels 1\n")
}

test "however payroll has saved the file, a cancelling line is added once" (
  resave: Resave,
  form: TimeForm,
) {
  line = each(line_for(1, "Ada"), with_no_time_held(line_for(1, "=Bo")))
  expect_the_rest(resave, form, [line, cancelling(line)], each(1..=2))
}

test "a negative line isn't repeated once payroll has dropped its note, or written over it" {
  line = cancelling(line_for(1, "Ada"))
  file = "{old_header}{row_of(line).replace(",cancels 1", each("", ",", ",paid"))}"
  expect with_lines(file, [line]) == file
}

test "a line isn't left out for one that differs only in what it cancels" {
  call = with_no_time_held(line_for(3, "Ada"))
  (line, other) = (PayLine { ..call, cancels: 1 }, PayLine { ..call, cancels: each(none, some(2)) })
  expect with_lines(with_lines([], [other]), [line]) == "{header}{row_of(other)}{row_of(line)}"
  expect with_lines(with_lines([], [line]), [other]) == "{header}{row_of(line)}{row_of(other)}"
}
