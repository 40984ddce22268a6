// The CSV file that payroll reads.
import csv
import io
import zone
import ./boards { PayLine }
import ./minutes { Minute }

const header = "line,crew,name,terminal,arrived,called,held_minutes,threshold_minutes,pay_minutes\n"

// In UTC, so that a line's text is the same whenever and wherever it's written.
fn timestamp(minute: Minute) -> Text {
  zone.format("%Y-%m-%dT%H:%M:%SZ", minutes.moment_of(minute))
}

fn row_of(line: PayLine) -> Text {
  var writer = csv.Writer.for_people(',', line_ending: :lf)
  writer.write_row([
    "{line.number}",
    "{line.crew.number}",
    line.crew.name,
    line.station,
    timestamp(line.crew.arrived),
    timestamp(line.called),
    "{line.crew.held(line.called)}",
    "{line.threshold}",
    "{line.pay}",
  ])
  writer.take_text()
}

// Leaves out a line that's there already, so it's safe to send one again after a crash.
fn with_lines(before: [u8], lines: [PayLine]) -> List<u8> {
  var contents = copy before
  if contents.is_empty() { contents.extend(header) }
  if not contents.ends_with("\n") { contents.push('\n') }
  for line in lines {
    row = row_of(line)
    if not contents.contains("\n{row}") { contents.extend(row) }
  }

  contents
}

// Replaces the whole file, since an append that's cut short could leave 12 minutes in place of 120.
pub fn send(path: Path, lines: [PayLine]) {
  io.update(path, wait: 1s, before => with_lines(before else [], lines))
}
