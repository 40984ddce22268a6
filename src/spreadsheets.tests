// How payroll's own programs read payroll.csv, and what they may make of it when they save it.
import csv
import time
import zone

pub table Separator | text: Str {
  comma             | ","
  semicolon         | ";"
  tab               | "\t"
}

pub table LineEnding | text: Str {
  lf                 | "\n"
  crlf               | "\r\n"
  cr                 | "\r"
}

// The board's own cells stay where they were.
pub data Resave {
  separator: Separator,
  line_ending: LineEnding,
  quotes_cells: Bool,
  adds_last_column: Bool,
  drops_header: Bool,
  has_byte_order_mark: Bool,
  has_last_line_ending: Bool,
}

pub fn Resave.apply(self, file: Str) -> Text {
  var rows = csv.rows(file, ',')
  if @drops_header { _ = rows.remove(0) }
  if @adds_last_column {
    for edit row in rows { row.push("paid") }
  }

  var saved =
    rows.map(row => row.map(cell => @written(cell)).join(@separator.text)).join(@line_ending.text)
  if @has_byte_order_mark { saved.insert(0, "\u{feff}") }
  if @has_last_line_ending { saved.add(@line_ending.text) }
  saved
}

// Whether payroll could still read a line that the board added.
pub fn Resave.takes_lines(self) -> Bool { @separator is :comma and not @drops_header }

fn Resave.written(self, cell: Str) -> Text {
  needs_quotes = cell.contains(@separator.text) or cell.has('"') or cell.has('\n')
  if @quotes_cells or needs_quotes { "\"{cell.replace("\"", "\"\"")}\"" } else { cell }
}

pub table TimeForm | pattern: Str {
  unchanged        | "%Y-%m-%dT%H:%M:%SZ"
  with_offset      | "%Y-%m-%dT%H:%M:%S+00:00"
  no_zone          | "%Y-%m-%d %H:%M:%S"
  american         | "%-m/%-d/%Y %H:%M"
  spelled          | "%b %-d, %Y %I:%M %p"
  hidden           | "########"
  cleared          | ""
}

// Rewrites each time in a file that the board wrote.
pub fn TimeForm.apply(self, file: Str) -> Text {
  var saved = ""
  for row in csv.rows(file, ',') {
    cells = row.map(cell => time.parse(cell).map(moment => zone.format(@pattern, moment)) else cell)
    csv.add_exact_row(edit saved, cells, ',', line_ending: :lf)
  }

  saved
}

pub type Encoding = utf8 | utf8_with_mark | utf16_little_endian | utf16_big_endian

// The text mustn't have a character above U+FFFF.
pub fn Encoding.apply(self, text: Str) -> List<u8> {
  marked = "\u{feff}{text}"
  match self {
    :utf8 => copy text.bytes
    :utf8_with_mark => marked.into_bytes()
    :utf16_little_endian => marked.char_list().flat_map(char => u16(Int(char)).le_bytes())
    :utf16_big_endian => marked.char_list().flat_map(char => u16(Int(char)).be_bytes())
  }
}

type Place = cell_start | unquoted | quoted | after_quote

// Reads with commas, and splits the file as Python does. Returns none if a quote isn't closed.
pub fn read_as_payroll(file: [u8]) -> List<List<Text>>? {
  var rows: List<List<Text>> = [[]], cell = "", place = Place.cell_start
  for char in "{file.utf8_lossy().trim_prefix("\u{feff}")}\n".chars {
    match (place, char) {
      (:cell_start, '"') => place = :quoted
      (:quoted, '"') => place = :after_quote
      (:quoted, _) | (:after_quote, '"') => {
        cell.push_char(char)
        place = :quoted
      }
      (_, ',' | '\r' | '\n') => {
        rows[rows.size - 1].push(replace(edit cell, ""))
        if char != ',' { rows.push([]) }
        place = :cell_start
      }
      else => {
        if place is :after_quote { cell.push('"') }  // So `""line` isn't a column's name.
        cell.push_char(char)
        place = :unquoted
      }
    }
  }

  if place is :quoted { none } else { rows.filter(row => row.join(",") != "") }
}
