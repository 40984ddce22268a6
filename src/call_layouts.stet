// How the list of calls fits the width of the window.
import unicode
import extra/term_ui as ui
import ./app { App }
import ./histories { PayLine }
import ./minutes { time_text }
import ./table_rows { Cell, Titled, has_room, max_terminal_width }

table Column | title: Str | align: ui.Align {
  line       | "Line"     | :right
  crew       | "Crew"     | :left
  number     | "Number"   | :right
  terminal   | "Terminal" | :left
  called     | "Called"   | :left
  pay        | "Pay"      | :right
  mark       | ""         | :left
}

fn Column.text(self, app: App, line: PayLine, is_taken_back: Bool) -> Text {
  match self {
    :line => "{line.number}"
    :crew => line.crew.name
    :number => "{line.crew.number}"
    :terminal => line.station
    :called => time_text(line.called, app.local)
    :pay => "{line.pay}"
    :mark => if is_taken_back { "taken back" } else { "" }
  }
}

// What moves to a row below the call's, as the window gets narrower.
const moved_columns: List<List<Column>> = [[], [:terminal, :called], [:line, :terminal, :called]]

pub type CallLayout { widths: List<(Column, Size)> = [], moved: List<Column> = [] }

// It fits every listed call, so that the columns stay put while the clerk types.
pub fn CallLayout.new(app: App, width: Size) -> CallLayout {
  lines = app.office.board.history.listed().map(at => app.office.board.history.line_at(at))
  natural = Column.all.map(column => (column, column.natural_width(app, lines)))

  var layout = CallLayout {}
  for moved in moved_columns {
    kept = natural.filter(((column, _)) => not moved.has(column))

    // Each of the others has a gap, and the list has a scrollbar.
    others = kept.sum(((column, size)) => if column is :crew { 0 } else { size + 1 })
    room: Size = max(width - 1 - others, 0)
    widths: List<(Column, Size)> =
      kept.map(((column, size)) => (column, if column is :crew { min(size, room) } else { size }))
    layout = CallLayout { widths, moved }
    if lines.all(line => has_room(line.crew.name, room)) { break }
  }

  layout
}

fn Column.natural_width(self, app: App, lines: [PayLine]) -> Size {
  // Every time is as wide as the first, and they're slow to write.
  measured = if self is :called { lines.first_items(1) } else { lines }
  widths = measured.map(line => unicode.display_width(@text(app, line, is_taken_back: true)))
  widest = widths.max() else 0
  max(@title.size, if self is :terminal { min(widest, max_terminal_width) } else { widest })
}

pub CallLayout is Titled {
  fn titles(self) { table_rows.show_titles(@cells(column => column.title)) }
}

pub fn CallLayout.call(self, app: App, at: Size) {
  history = app.office.board.history
  (line, is_taken_back) = (history.line_at(at), history.recent[at].is_taken_back)
  ui.column(() => {
    table_rows.show(@cells(column => column.text(app, line, is_taken_back)))
    if not @moved.is_empty() {
      number = if @moved.has(:line) { "line {line.number}, " } else { "" }
      ui.label("  {number}{time_text(line.called, app.local)} from {line.station}")
    }
  })
}

fn CallLayout.cells(self, text: fn(Column) -> Text) -> List<Cell> {
  @widths.map(((column, width)) => {
    Cell { text: text(column), width, align: column.align, is_name: column is :crew }
  })
}
