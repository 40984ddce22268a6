// How the board's and the search's tables fit the width of the window.
//
// These aren't a `ui.table_list`, whose headings couldn't span a row, and whose columns would stay
// wide after the crew that widened them had gone.
import idmap { Id }
import unicode
import extra/term_ui as ui
import extra/tui { Style }
import ./app { App }
import ./crews { Crew }
import ./minutes { Minute, length_text, time_text }
import ./stations { Station }
import ./table_rows { Cell, Titled, max_terminal_width }

// The columns that follow a crew's name.
table Column | title: Str  | narrow_title: Str | align: ui.Align {
  number     | "Number"    | "Number"          | :right
  arrived    | "Arrived"   | "Arrived"         | :left
  rest_left  | "Rest left" | "Rest left"       | :right
  held       | "Held"      | "Held"            | :right
  pay        | "Pay (min)" | "Pay"             | :right
}

fn Column.text(self, app: App, crew: Crew, now: Minute) -> Text {
  match self {
    :number => "{crew.number}"
    :arrived => time_text(crew.arrived, app.local)
    :rest_left => if crew.is_rested(now) { "rested" } else { length_text(crew.rest_left(now)) }
    :held => length_text(crew.held(now))
    :pay => "{crew.pay(now, app.office.board.terms.threshold)}"
  }
}

fn Column.color(self, app: App, crew: Crew, now: Minute) -> tui.Color {
  match self {
    :rest_left if crew.is_rested(now) => :green
    :pay if crew.pay(now, app.office.board.terms.threshold) > 0 => :yellow
    else => :usual
  }
}

const columns_without_arrival: [Column; 4] = [:number, :rest_left, :held, :pay]

// A table is narrow below these widths. The search's is all that its dialog has room for.
const full_board_width = 80
const full_search_width = 68

type FittedColumn { column: Column, title: Text, width: Size }

fn FittedColumn.cell(self, take text: Text, style: Style = Style {}) -> Cell {
  Cell { text, width: @width, align: @column.align, style }
}

// Where a crew's terminal is named. Only the board has headings.
type TerminalPlace = in_heading | above_crew | in_column(width: Size)

pub type Layout {
  // This leaves out the list's scrollbar.
  width: Size,
  terminal_place: TerminalPlace,
  columns: List<FittedColumn>,
}

pub fn Layout.for_board(app: App, width: Size, now: Minute) -> Layout {
  is_narrow = width < full_board_width
  columns: [Column] = if is_narrow { columns_without_arrival } else { Column.all }
  Layout {
    width: max(width - 1, 0),
    terminal_place: :in_heading,
    columns: fit(columns, is_narrow, app, now),
  }
}

pub fn Layout.for_search(app: App, width: Size, now: Minute) -> Layout {
  is_narrow = width < full_search_width
  names = app.office.board.stations.by_id.values.map(station => unicode.display_width(station.name))
  widest = min(max(names.max() else 0, "Terminal".size), max_terminal_width)
  Layout {
    width: max(width - 1, 0),
    terminal_place: if is_narrow { :above_crew } else { :in_column(widest) },
    columns: fit(columns_without_arrival, is_narrow, app, now),
  }
}

// Makes each column as wide as its title, and as its cell for any crew that's waiting.
fn fit(columns: [Column], is_narrow: Bool, app: App, now: Minute) -> List<FittedColumn> {
  crews = app.office.board.crews.by_id.values
  extremes = [
    crews.find_max_by(crew => crew.number),
    crews.find_max_by(crew => crew.rest_left(now)),
    crews.find_max_by(crew => crew.held(now)),
  ].filter_map(at => at)

  columns.map(column => {
    title = if is_narrow { column.narrow_title } else { column.title }
    widest = extremes.map(at => column.text(app, crews[at], now).size).max() else 0
    FittedColumn { column, title, width: max(title.size, widest) }
  })
}

pub Layout is Titled {
  fn titles(self) {
    table_rows.show_titles(@cells("Terminal", "Crew", fitted => fitted.cell(fitted.title)))
  }
}

pub fn Layout.heading(self, app: App, station: Id<Station>) {
  count = " ({app.office.board.waiting.members_of(station).size} waiting)"
  name = unicode.truncate(app.station_name(station), max(@width - count.size, 0))
  ui.label("{name}{count}", style: Style { bold: true, color: :cyan })
}

pub fn Layout.crew(self, app: App, id: Id<Crew>, is_next: Bool, now: Minute) {
  crew = app.office.board.crews.at(id)
  station = app.office.board.waiting.owner_of(id) else panic("a crew on the board is at a terminal")
  name = if is_next { "> {crew.name}" } else { "  {crew.name}" }
  ui.column(() => table_rows.show(@cells(app.station_name(station), name, fitted => {
    column = fitted.column
    fitted.cell(column.text(app, crew, now), Style { color: column.color(app, crew, now) })
  })))
}

// The crew's name gets the room that the others leave.
fn Layout.cells(self, terminal: Str, name: Str, figure: fn(FittedColumn) -> Cell) -> List<Cell> {
  var cells = List<Cell>()
  cells.reserve(@columns.size + 2)
  match @terminal_place {
    :in_heading => {}
    // A name that has no room goes above, and the gap after its cell indents the crew.
    :above_crew => cells.push(Cell { text: terminal, width: 0, is_name: true })
    :in_column(width) => cells.push(Cell { text: terminal, width, is_name: true })
  }

  room = @width - cells.sum(cell => cell.width + 1) - @columns.sum(fitted => fitted.width + 1)
  cells.push(Cell { text: name, width: max(room, 0), is_name: true })
  for fitted in @columns { cells.push(figure(fitted)) }
  cells
}
