// How the board splits payroll.csv into rows and cells, to find its own lines there. This is
// *lenient*, since a line that's overlooked could be paid twice. payroll_forms.stet is strict.
part of payroll

// A spreadsheet saves the file with its own computer's separator and line ending.
const separator_bytes: [csv.Separator; 3] = [',', ';', '\t']
const separators = ascii_set_where(byte => separator_bytes.any(separator => separator == byte))
const line_endings = ascii_set("\r\n")

// Leaves out blank rows and byte-order marks. A tab at the start stays, as it ends an empty cell.
fn rows_in(text: Str) -> List<Str> {
  var rows = List<Str>(), rest = text
  while not rest.is_empty() {
    row = first_lenient_row(rest)
    trimmed = row.trim_prefix("\u{feff}").trim_end().trim_chars(" ")
    if not trimmed.is_empty() { rows.push(trimmed) }
    rest = rest[rest.skip(row.size, line_endings)..]
  }

  rows
}

// A quoted cell may have line breaks, but a stray quote mustn't hide the rows below it.
fn first_lenient_row(text: Str) -> Str {
  first_line = text[..text.find_in(line_endings) else text.size]
  if first_line.count("\"") % 2 == 0 { return first_line }

  var end = 0, is_quoted = false
  while end < text.size and (is_quoted or not line_endings.has(text[end])) {
    if text[end] == '"' { is_quoted = not is_quoted }
    end += 1
  }

  is_csv = separator_bytes.any(separator => {
    _ = csv.rows(text[..end], separator) catch _ { return false }
    true
  })

  if is_csv { text[..end] } else { first_line }
}

// Returns none unless the row is a line, which takes whole numbers in its first two cells. The rest
// isn't read, and may be damaged.
fn number_in(row: Str) -> Size? { Size.of(try (try leading_digits(row)).line.parse_digits(10)) }

data LeadingDigits { line: Str, crew: Str }

fn leading_digits(row: Str) -> LeadingDigits? {
  separator = row[try row.find_in(separators)]
  (number, some(rest)) = row.cut(separator) else return none
  LeadingDigits { line: try digits_in(number), crew: try digits_in(rest.cut(separator).0) }
}

fn digits_in(cell: Str) -> Str? {
  digits = (cell.strip_prefix("\"")?.strip_suffix("\"") else cell).trim()
  if not digits.is_empty() and digits.bytes.all(byte => byte.is_digit()) { digits } else { none }
}

// Each row has its own separator, since earlier versions added rows with commas to any file.
fn cells_in(row: Str) -> List<Text>? {
  separator = try csv.Separator.of(row[try row.find_in(separators)])
  rows = csv.rows(row, separator) catch _ { return none }
  copy rows.first()
}

// Returns none if the row ends before this column.
fn cell(cells: [Text], column: Column) -> read Text? { cells.get(Int(column)) }

fn minute_in(cell: Str) -> Minute? { minutes.minute_of(try time.parse(cell)) }

fn time_in(cells: [Text], column: Column) -> Minute? { minute_in(try cell(cells, column)) }

// Returns the number of the line that this one cancels. Payroll may have notes of its own in the
// tenth cell, so a line that adds time cancels nothing.
fn cancelled_in(cells: [Text]) -> Size? {
  (held, note) = (try cell(cells, :held_minutes), try cell(cells, :note))
  if held.trim().to_int() is some(length) and length > 0 { return none }
  Size.of(try note.trim().strip_prefix("cancels ")?.parse_digits(10))
}
