// The CSV file that payroll reads.
part payroll_forms

import csv
import io
import time
import zone
import ./crews { CrewNumber }
import ./histories { PayLine }
import ./minutes { Minute }
import ./plain_files

const header =
  "line,crew,name,terminal,arrived,called,held_minutes,threshold_minutes,pay_minutes,note\n"

// In UTC, so that a line's text is the same whenever and wherever it's written.
fn timestamp(minute: Minute) -> Text {
  zone.format("%Y-%m-%dT%H:%M:%SZ", minutes.moment_of(minute))
}

fn cells_of(line: PayLine) -> [Text; 10] {
  [
    "{line.number}",
    "{line.crew.number}",
    line.crew.name,
    line.station,
    timestamp(line.crew.arrived),
    timestamp(line.called),
    "{line.held_minutes()}",
    "{line.threshold}",
    "{line.pay_minutes()}",
    if line.cancels is some(number) { "cancels {number}" } else { "" },
  ]
}

fn row_of(line: PayLine) -> Text {
  claim result.ends_with("\n")

  // The writer would quote a row that has a minus sign. The last cells hold nothing that was typed.
  cells = cells_of(line)
  var writer = csv.Writer.for_people(',', line_ending: :lf)
  writer.write_row(cells[..6])
  "{writer.take_text().trim_suffix("\n")},{cells[6..].join(",")}\n"
}

// Leaves out a line that's there already, so it's safe to send one again after a crash.
fn with_lines(before: [u8], lines: [PayLine]) -> List<u8> {
  claim if flaw_in(before) is none { succeeds } else { fails or result == before }
  claim if succeeds {
    if is_blank(before) { result.starts_with(header) } else { result.starts_with(before) }
  }

  claim if succeeds {
    every line in lines {
      has_row(result, row_of(line)) or any row in rows_in(before.utf8_lossy()) {
        cells_in(row) is some(cells) and stands_for(cells, line)
      }
    }
  }

  claim if not is_blank(before)
      and before.ends_with("\n")
      and every line in lines { has_row(before, row_of(line)) } {
    succeeds and result == before
  }

  found = rows_for(before, lines)
  if flaw_in(before) is some(flaw) {
    present = lines.filter(line => is_among(found, line) or before.contains("\n{row_of(line)}"))
    if present.size < lines.size { fail Unfit { flaw, present } }
    prove every line in lines { is_among(found, line) or has_row(before, row_of(line)) }
    return copy before
  }

  var contents = if is_blank(before) { copy header.bytes } else { copy before }
  if not contents.ends_with("\n") { contents.push('\n') }
  for line in lines {
    if not is_among(found, line) { add_row(edit contents, row_of(line)) }
  }

  contents
}

// Returns the cells of each row that has the number of one of these lines.
fn rows_for(contents: [u8], lines: [PayLine]) -> List<List<Text>> {
  claim every cells in result {
    any row in rows_in(contents.utf8_lossy()) { cells_in(row) == cells }
  }

  numbers = Set.of(lines.map(line => line.number))
  text = contents.utf8_lossy()
  rows_in(text)
    .filter_map(row => if numbers.has(try number_in(row)) { cells_in(row) } else { none })
}

// Payroll may have saved a row with other quotes or separators, added cells to its end, or
// reformatted both of its times. A row from before there were notes has only nine cells.
fn is_among(rows: [List<Text>], line: PayLine) -> Bool {
  claim result == any row in rows { stands_for(row, line) }

  cells = cells_of(line)
  rows.any(row => {
    if row.size < 9 { return false }
    times = (minute_in(row[4]), minute_in(row[5]))
    [0, 1, 2, 3, 6, 7, 8].all(at => csv.unescape_formula(row[at]) == cells[at])
      and (times is (none, none) or times == (some(line.crew.arrived), some(line.called)))
      and match cancelled_in(row) {
        some(number) => line.cancels == number
        // Payroll may have written over the note, but only a negative line can do without it.
        none => line.cancels is none or line.held_minutes() < 0
      }
  })
}

// The claim's own wording of when a row is this line. It mustn't call `is_among` or `cells_of`, or
// a slip there that dropped a line would change the claim too.
spec fn stands_for(cells: [Text], line: PayLine) -> Bool {
  sign = if line.cancels is none { 1 } else { -1 }
  cells is [number, crew, name, station, arrived, called, held, threshold, pay, ..]
    and csv.unescape_formula(number) == "{line.number}"
    and csv.unescape_formula(crew) == "{line.crew.number}"
    and csv.unescape_formula(name) == line.crew.name
    and csv.unescape_formula(station) == line.station
    and csv.unescape_formula(held) == "{sign * line.crew.held(line.called)}"
    and csv.unescape_formula(threshold) == "{line.threshold}"
    and csv.unescape_formula(pay) == "{sign * line.pay}"
    and ((minute_in(arrived) == line.crew.arrived and minute_in(called) == line.called)
      or (minute_in(arrived) is none and minute_in(called) is none))
    and (cancelled_in(cells) == line.cancels
      or (cancelled_in(cells) is none and line.called > line.crew.arrived))
}

spec fn has_row(contents: [u8], row: [u8]) -> Bool { contents.contains(['\n'] + row) }

fn add_row(edit contents: List<u8>, row: Str) {
  proved require contents.ends_with("\n") and row.ends_with("\n")
  claim contents == if has_row(old contents, row) { old contents } else { old contents + row.bytes }
  claim has_row(contents, row) and contents.ends_with("\n")
  claim every other: List<u8> {
    if has_row(old contents, other) { has_row(contents, other) }
  }

  if not contents.contains("\n{row}") { contents.extend(row) }
}

// Replaces the whole file, since an append that's cut short could leave 12 minutes in place of 120.
pub fn send(path: Path, lines: [PayLine]) {
  claim if succeeds { io.update returned _ }
  claim before with_lines(_, given) { given == lines }

  io.update(path, wait: 1s, before => with_lines(before else [], lines))
}

// A call is undated if its line's times can't be read, as when a spreadsheet has reformatted them.
pub type Call =
  | dated(crew: CrewNumber, called: Minute)
  | undated(crew: CrewNumber, name: Text)
  | cancelled(crew: CrewNumber, line: Size)

// A line that's read back from the file. Payroll may have edited it, and its number is used up even
// if the rest can't be read.
pub data SentLine { number: Size, call: Call? }

// Nothing in the file is the board's header or one of its lines, so its lines can't be told.
pub type Unrecognized {}

Unrecognized is Shown {
  fn text(self) -> LogLine { "it isn't UTF-8 CSV with the board's columns" }
}

// Returns the lines with numbers above `known`, in the order of their numbers. A missing file has
// none.
pub fn read_after(path: Path, known: Size) -> List<SentLine> {
  contents = contents_of(path)
  text = contents.utf8_lossy()
  check_recognized(rows_in(text))
  lines_after(contents, known)
}

// Returns the number of each of the file's lines.
pub fn read_numbers(path: Path) -> List<Size> {
  text = contents_of(path).utf8_lossy()
  rows = rows_in(text)
  check_recognized(rows)
  rows.filter_map(number_in)
}

fn contents_of(path: Path) -> List<u8> {
  plain_files.read(path) catch io.Error { reason: :missing, .. } { [] }
}

fn check_recognized(rows: [Str]) {
  if not rows.is_empty() and not rows.any(row => is_header(row) or is_whole_line(row)) {
    fail Unrecognized {}
  }
}

fn lines_after(contents: [u8], known: Size) -> List<SentLine> {
  text = contents.utf8_lossy()
  var lines = rows_in(text).filter_map(row => {
    number = try number_in(row)
    if number > known { some(SentLine { number, call: call_in(row) }) } else { none }
  })

  // Payroll may have sorted the file, or put back lines that it still had.
  lines.sort_by_int(line => line.number)
  lines.dedup()
  lines
}

// A spreadsheet saves the file with its own computer's separator and line ending.
const separator_bytes: [csv.Separator; 3] = [',', ';', '\t']
const separators = ascii_set_where(byte => separator_bytes.any(separator => separator == byte))
const line_endings = ascii_set("\r\n")

// Leaves out blank rows and byte-order marks. A tab at the start stays, as it ends an empty cell.
fn rows_in(text: Str) -> List<Str> {
  var rows = List<Str>(), rest = text
  while not rest.is_empty() {
    row = first_row(rest)
    trimmed = row.trim_prefix("\u{feff}").trim_end().trim_chars(" ")
    if not trimmed.is_empty() { rows.push(trimmed) }
    rest = rest[rest.skip(row.size, line_endings)..]
  }

  rows
}

// A quoted cell may have line breaks, but a stray quote mustn't hide the rows below it.
fn first_row(text: Str) -> Str {
  first_line = text[..text.find_in(line_endings) else text.size]
  if first_line.count("\"") % 2 == 0 { return first_line }

  var end = 0, is_quoted = false
  while end < text.size and (is_quoted or not line_endings.has(text[end])) {
    if text[end] == '"' { is_quoted = not is_quoted }
    end += 1
  }

  is_csv = separator_bytes.any(separator => {
    _ = csv.rows(text[..end], separator) catch _ { return false }
    true
  })

  if is_csv { text[..end] } else { first_line }
}

// Returns none unless the row is a line, which takes whole numbers in its first two cells. The rest
// isn't read, and may be damaged.
fn number_in(row: Str) -> Size? { Size.of(try (try leading_digits(row)).0.parse_digits(10)) }

fn leading_digits(row: Str) -> (Str, Str)? {
  separator = row[try row.find_in(separators)]
  (number, some(rest)) = row.cut(separator) else return none
  (try digits_in(number), try digits_in(rest.cut(separator).0))
}

fn digits_in(cell: Str) -> Str? {
  digits = (cell.strip_prefix("\"")?.strip_suffix("\"") else cell).trim()
  if not digits.is_empty() and digits.bytes.all(byte => byte.is_digit()) { digits } else { none }
}

// Each row has its own separator, since earlier versions added rows with commas to any file.
fn cells_in(row: Str) -> List<Text>? {
  separator = try csv.Separator.of(row[try row.find_in(separators)])
  rows = csv.rows(row, separator) catch _ { return none }
  copy rows.first()
}

fn is_header(row: Str) -> Bool {
  cells_in(row) is some(["line", "crew", _, _, _, "called", ..])
}

// The lengths show that the columns are in place, even if the times have been reformatted.
fn is_whole_line(row: Str) -> Bool {
  if number_in(row) is none { return false }
  if call_in(row) is some(:dated(_, _) | :cancelled(_, _)) { return true }
  some([_, _, _, _, _, _, held, threshold, pay, ..]) = cells_in(row) else return false
  [held, threshold, pay].all(cell => digits_in(cell) is not none)
}

fn minute_in(cell: Str) -> Minute? { minutes.minute_of(try time.parse(cell)) }

// Returns the number of the line that this one cancels. Payroll may have notes of its own in the
// tenth cell, so a line that adds time cancels nothing.
fn cancelled_in(cells: [Text]) -> Size? {
  [_, _, _, _, _, _, held, _, _, note, ..] = cells else return none
  if held.trim().to_int() is some(length) and length > 0 { return none }
  Size.of(try note.trim().strip_prefix("cancels ")?.parse_digits(10))
}

fn call_in(row: Str) -> Call? {
  crew = try CrewNumber.of(try (try leading_digits(row)).1.parse_digits(10))

  // No crew has a blank name, so this sends nobody home. It still counts as a later call.
  cells = cells_in(row) else return :undated(crew, "")
  [_, _, name, ..] = cells else return :undated(crew, "")
  if cancelled_in(cells) is some(line) { return :cancelled(crew, line) }

  // If the columns have been moved, the arrival mustn't be taken for the call.
  if cells is [_, _, _, _, arrived, called, ..]
      and minute_in(arrived) is not none
      and minute_in(called) is some(minute) {
    return :dated(crew, minute)
  }

  :undated(crew, csv.unescape_formula(name))
}
