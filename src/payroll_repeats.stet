// How a line that's sent again, as after a crash, is recognized in the file.
part of payroll

// Returns the lines that the file has neither in their exact text, nor as payroll has resaved them.
fn absent_from(contents: [u8], lines: [PayLine]) -> List<PayLine> {
  claim every line in result { lines.has(line) and not has_row(contents, row_of(line)) }
  claim every line in lines {
    result.has(line)
      or has_row(contents, row_of(line))
      or any row in rows_in(contents.utf8_lossy()) {
        cells_in(row) is some(cells) and stands_for(cells, line)
      }
  }

  found = rows_for(contents, lines)
  lines.filter(line => not is_among(found, line) and not contents.contains("\n{row_of(line)}"))
}

// Returns the cells of each row that has the number of one of these lines.
fn rows_for(contents: [u8], lines: [PayLine]) -> List<List<Text>> {
  claim every cells in result {
    any row in rows_in(contents.utf8_lossy()) { cells_in(row) == cells }
  }

  numbers = Set.of(lines.map(line => line.number))
  text = contents.utf8_lossy()
  rows_in(text)
    .filter_map(row => if numbers.has(try number_in(row)) { cells_in(row) } else { none })
}

fn is_among(rows: [List<Text>], line: PayLine) -> Bool {
  claim result == any row in rows { stands_for(row, line) }

  rows.any(cells => is_row_of(cells, line))
}

// All but the times and the note.
const exact_columns: [Column; 7] = [
  :line,
  :crew,
  :name,
  :terminal,
  :held_minutes,
  :threshold_minutes,
  :pay_minutes,
]

// Payroll may have saved a row with other quotes or separators, added cells to its end, or
// reformatted both of its times.
fn is_row_of(cells: [Text], line: PayLine) -> Bool {
  claim result == stands_for(cells, line)

  for column in exact_columns {
    text = cell(cells, column) else return false
    if csv.unescape_formula(text) != column.text(line) { return false }
  }

  times = (time_in(cells, :arrived), time_in(cells, :called))
  (times is (none, none) or times == (some(line.crew.arrived), some(line.called)))
    and match cancelled_in(cells) {
      some(number) => line.cancels == number
      // Payroll may have written over the note, but only a negative line can do without it.
      none => line.cancels is none or line.held_minutes() < 0
    }
}

// The claim's own wording of when a row is this line. It mustn't call `is_row_of` or `Column.text`,
// or a slip there that dropped a line would change the claim too.
spec fn stands_for(cells: [Text], line: PayLine) -> Bool {
  sign = if line.cancels is none { 1 } else { -1 }
  cells is [number, crew, name, station, arrived, called, held, threshold, pay, ..]
    and csv.unescape_formula(number) == "{line.number}"
    and csv.unescape_formula(crew) == "{line.crew.number}"
    and csv.unescape_formula(name) == line.crew.name
    and csv.unescape_formula(station) == line.station
    and csv.unescape_formula(held) == "{sign * line.crew.held(line.called)}"
    and csv.unescape_formula(threshold) == "{line.threshold}"
    and csv.unescape_formula(pay) == "{sign * line.pay}"
    and ((minute_in(arrived) == line.crew.arrived and minute_in(called) == line.called)
      or (minute_in(arrived) is none and minute_in(called) is none))
    and (cancelled_in(cells) == line.cancels
      or (cancelled_in(cells) is none and line.called > line.crew.arrived))
}

spec fn has_row(contents: [u8], row: [u8]) -> Bool { contents.contains(['\n'] + row) }
