// How a pay line is written as a row of payroll.csv.
part of payroll

// These are in the file's order, and have the names that its header gives them.
type Column =
  | line
  | crew
  | name
  | terminal
  | arrived
  | called
  | held_minutes
  | threshold_minutes
  | pay_minutes
  | note

const header: Text = "{Column.all.map(column => column.name).join(",")}\n"

// In UTC, so that a line's text is the same whenever and wherever it's written.
fn timestamp(minute: Minute) -> Text {
  zone.format("%Y-%m-%dT%H:%M:%SZ", minutes.moment_of(minute))
}

fn Column.text(self, line: PayLine) -> Text {
  match self {
    :line => "{line.number}"
    :crew => "{line.crew.number}"
    :name => line.crew.name
    :terminal => line.station
    :arrived => timestamp(line.crew.arrived)
    :called => timestamp(line.called)
    :held_minutes => "{line.held_minutes()}"
    :threshold_minutes => "{line.threshold}"
    :pay_minutes => "{line.pay_minutes()}"
    :note => if line.cancels is some(number) { "cancels {number}" } else { "" }
  }
}

fn row_of(line: PayLine) -> Text {
  claim result.ends_with("\n")

  // The writer would quote a row that has a minus sign. The last cells hold nothing that was typed.
  cells = Column.all.map(column => column.text(line))
  first_figure = Int(Column.held_minutes)
  var writer = csv.Writer.for_people(',', line_ending: :lf)
  writer.write_row(cells[..first_figure])
  "{writer.take_text().trim_suffix("\n")},{cells[first_figure..].join(",")}\n"
}
