// The two files in a test's office, and what payroll finds in its own.
import system { FakeDisk }

with Fs, Disk, FileInfo, FileControl = FakeDisk.new()

pub const board_file: Path = "office/board.json"
pub const payroll_file: Path = "office/payroll.csv"

// The tests' own wording, which mustn't come from the code that it checks.
pub const header =
  "line,crew,name,terminal,arrived,called,held_minutes,threshold_minutes,pay_minutes,note\n"

// As it was written before lines had a note.
pub const old_header =
  "line,crew,name,terminal,arrived,called,held_minutes,threshold_minutes,pay_minutes\n"

// Returns the rows below the header, even while the board is denied the file.
pub fn pay_lines() -> List<Text> {
  text = Fs.files.get("office/payroll.csv")?.utf8() else return []
  text.lines()[1..].map(row => Text(row))
}

pub fn last_row() -> Text {
  pay_lines().last() else panic("there's a row below the header")
}

pub fn line_numbers() -> List<Int> { pay_lines().map(row => number_at(row, 0)) }

pub fn paid_crews() -> List<Int> { pay_lines().map(row => number_at(row, 1)) }

fn number_at(row: Str, cell: Size) -> Int {
  row.split(',').get(cell)?.to_int() else panic("a line begins with its number and its crew's")
}
