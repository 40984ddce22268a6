// The CSV file that payroll reads. This file adds lines to it, and each part has one other job.
part payroll_cells, payroll_forms, payroll_reading, payroll_repeats, payroll_rows

import csv
import io
import time
import zone
import ./crews { CrewNumber, StayEnd }
import ./histories { PayLine }
import ./minutes { Minute }
import ./plain_files

// Leaves out a line that's there already, so it's safe to send one again after a crash.
fn with_lines(before: [u8], lines: [PayLine]) -> List<u8> {
  claim if is_blank(before) or flaw_in(before) is none {
    succeeds
  } else {
    fails or result == before
  }

  claim if succeeds {
    if is_blank(before) { result.starts_with(header) } else { result.starts_with(before) }
  }

  claim if succeeds {
    every line in lines {
      has_row(result, row_of(line)) or any row in rows_in(before.utf8_lossy()) {
        cells_in(row) is some(cells) and stands_for(cells, line)
      }
    }
  }

  claim if not is_blank(before)
      and before.ends_with("\n")
      and every line in lines { has_row(before, row_of(line)) } {
    succeeds and result == before
  }

  if is_blank(before) { return extended(header, lines) }
  absent = absent_from(before, lines)
  prove before.utf8_lossy().size <= 1 << 48  // Without this, the third claim needs a long search.
  flaw = flaw_in(before) else return extended(before, absent)
  if absent.is_empty() { return copy before }
  fail Unfit { flaw, present: lines.filter(line => not absent.has(line)) }
}

fn extended(start: [u8], lines: [PayLine]) -> List<u8> {
  claim result.starts_with(start) and every line in lines { has_row(result, row_of(line)) }
  claim if lines.is_empty() and start.ends_with("\n") { result == start }

  var contents = copy start
  if not contents.ends_with("\n") { contents.push('\n') }
  for line in lines { add_row(edit contents, row_of(line)) }
  contents
}

fn add_row(edit contents: List<u8>, row: Str) {
  proved require contents.ends_with("\n") and row.ends_with("\n")
  claim contents == old contents + row.bytes
  claim has_row(contents, row) and contents.ends_with("\n")
  claim every other: List<u8> {
    if has_row(old contents, other) { has_row(contents, other) }
  }

  contents.extend(row)
}

// Replaces the whole file, since an append that's cut short could leave 12 minutes in place of 120.
pub fn send(path: Path, lines: [PayLine]) {
  claim if succeeds { io.update returned _ }
  claim before with_lines(_, given) { given == lines }

  io.update(path, wait: 1s, before => with_lines(before else [], lines))
}
