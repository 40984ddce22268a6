// How a pay line is written as a row of payroll.csv.
part of payroll

const header =
  "line,crew,name,terminal,arrived,called,held_minutes,threshold_minutes,pay_minutes,note\n"

// In UTC, so that a line's text is the same whenever and wherever it's written.
fn timestamp(minute: Minute) -> Text {
  zone.format("%Y-%m-%dT%H:%M:%SZ", minutes.moment_of(minute))
}

fn cells_of(line: PayLine) -> [Text; 10] {
  [
    "{line.number}",
    "{line.crew.number}",
    line.crew.name,
    line.station,
    timestamp(line.crew.arrived),
    timestamp(line.called),
    "{line.held_minutes()}",
    "{line.threshold}",
    "{line.pay_minutes()}",
    if line.cancels is some(number) { "cancels {number}" } else { "" },
  ]
}

fn row_of(line: PayLine) -> Text {
  claim result.ends_with("\n")

  // The writer would quote a row that has a minus sign. The last cells hold nothing that was typed.
  cells = cells_of(line)
  var writer = csv.Writer.for_people(',', line_ending: :lf)
  writer.write_row(cells[..6])
  "{writer.take_text().trim_suffix("\n")},{cells[6..].join(",")}\n"
}
