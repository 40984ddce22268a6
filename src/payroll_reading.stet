// What the board learns by reading payroll.csv back.
part of payroll

pub type Call = made(crew: CrewNumber, end: StayEnd) | cancelled(crew: CrewNumber, line: Size)

// A line that's read back from the file. Payroll may have edited it, and its number is used up even
// if the rest can't be read.
pub data SentLine { number: Size, call: Call? }

// Nothing in the file is the board's header or one of its lines, so its lines can't be told.
pub type Unrecognized {}

Unrecognized is Shown {
  fn text(self) -> LogLine { "it isn't UTF-8 CSV with the board's columns" }
}

// Returns the lines with numbers above `known`, in the order of their numbers.
pub fn read_after(path: Path, known: Size) -> List<SentLine> {
  read_rows(path, rows => lines_after(rows, known))
}

// Returns the number of each of the file's lines.
pub fn read_numbers(path: Path) -> List<Size> {
  read_rows(path, rows => rows.filter_map(number_in))
}

// Returns what `pick` finds in the file's rows. A file that isn't there has none.
fn read_rows<T: Owned>(path: Path, pick: fn([Str]) -> List<T>) -> List<T> {
  contents = plain_files.read(path) catch io.Error { reason: :missing, .. } { return [] }
  text = contents.utf8_lossy()
  rows = rows_in(text)
  if not rows.is_empty() and not rows.any(row => is_lenient_header(row) or is_whole_line(row)) {
    fail Unrecognized {}
  }

  pick(rows)
}

fn lines_after(rows: [Str], known: Size) -> List<SentLine> {
  var lines = rows.filter_map(row => {
    number = try number_in(row)
    if number > known { some(SentLine { number, call: call_in(row) }) } else { none }
  })

  // Payroll may have sorted the file, or put back lines that it still had.
  lines.sort_by_int(line => line.number)
  lines.dedup()
  lines
}

// Any separator will do, and only the columns that say who was called, and when, are looked for.
fn is_lenient_header(row: Str) -> Bool {
  cells = cells_in(row) else return false
  [Column.line, :crew, :called].all(column => cell(cells, column) == column.name)
}

// The lengths show that the columns are in place, even if the times have been reformatted.
fn is_whole_line(row: Str) -> Bool {
  if number_in(row) is none { return false }
  if call_in(row) is some(:made(_, :dated(_)) | :cancelled(_, _)) { return true }
  cells = cells_in(row) else return false
  [Column.held_minutes, :threshold_minutes, :pay_minutes].all(
    column => cell(cells, column) is some(length) and digits_in(length) is not none
  )
}

fn call_in(row: Str) -> Call? {
  crew = try CrewNumber.of(try (try leading_digits(row)).crew.parse_digits(10))
  cells = cells_in(row) else return :made(crew, :undated(none))
  if cancelled_in(cells) is some(line) {
    :cancelled(crew, line)
  } else {
    :made(crew, end_in(cells))
  }
}

fn end_in(cells: [Text]) -> StayEnd {
  // If the columns have been moved, the arrival mustn't be taken for the call.
  if time_in(cells, :arrived) is not none and time_in(cells, :called) is some(called) {
    return :dated(called)
  }

  :undated(name_in(cells))
}

// An empty cell is no name, so a row counts once whether or not payroll has padded it with those.
fn name_in(cells: [Text]) -> Text? {
  name = csv.unescape_formula(try cell(cells, :name))
  if name.is_empty() { none } else { Text(name) }
}
