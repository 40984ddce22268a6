// How the board's and the search's tables fit the width of the window.
//
// These aren't a `ui.table_list`, whose headings couldn't span a row, and whose columns would stay
// wide after the crew that widened them had gone.
import idmap { Id }
import unicode
import extra/term_ui as ui
import extra/tui { Style }
import ./app { App }
import ./crews { Crew }
import ./minutes { Minute, length_text, time_text }
import ./stations { Station }

// The columns that follow a crew's name.
table Column | title: Str  | narrow_title: Str | align: ui.Align {
  number     | "Number"    | "Number"          | :right
  arrived    | "Arrived"   | "Arrived"         | :left
  rest_left  | "Rest left" | "Rest left"       | :right
  held       | "Held"      | "Held"            | :right
  pay        | "Pay (min)" | "Pay"             | :right
}

fn Column.text(self, app: App, crew: Crew, now: Minute) -> Text {
  match self {
    :number => "{crew.number}"
    :arrived => time_text(crew.arrived, app.local)
    :rest_left => if crew.is_rested(now) { "rested" } else { length_text(crew.rest_left(now)) }
    :held => length_text(crew.held(now))
    :pay => "{crew.pay(now, app.office.board.terms.threshold)}"
  }
}

fn Column.color(self, app: App, crew: Crew, now: Minute) -> tui.Color {
  match self {
    :rest_left if crew.is_rested(now) => :green
    :pay if crew.pay(now, app.office.board.terms.threshold) > 0 => :yellow
    else => :usual
  }
}

const columns_without_arrival: [Column; 4] = [:number, :rest_left, :held, :pay]

// A table is narrow below these widths. The search's is all that its dialog has room for.
const full_board_width = 80
const full_search_width = 68

pub const max_terminal_width = 16

// The first 12 characters of a name, and the two of the mark before a crew's.
const least_shown = 14

type FittedColumn { column: Column, title: Text, width: Size }

pub type Layout {
  // This leaves out the list's scrollbar.
  width: Size,
  // Only the search names each crew's terminal. A width of 0 puts that above the crew.
  terminal_width: Size?,
  columns: List<FittedColumn>,
}

pub fn Layout.for_board(app: App, width: Size, now: Minute) -> Layout {
  is_narrow = width < full_board_width
  columns: [Column] = if is_narrow { columns_without_arrival } else { Column.all }
  Layout {
    width: max(width - 1, 0),
    terminal_width: none,
    columns: fit(columns, is_narrow, app, now),
  }
}

pub fn Layout.for_search(app: App, width: Size, now: Minute) -> Layout {
  is_narrow = width < full_search_width
  names = app.office.board.stations.by_id.values.map(station => unicode.display_width(station.name))
  widest = min(max(names.max() else 0, "Terminal".size), max_terminal_width)
  Layout {
    width: max(width - 1, 0),
    terminal_width: if is_narrow { 0 } else { widest },
    columns: fit(columns_without_arrival, is_narrow, app, now),
  }
}

// Makes each column as wide as its title, and as its cell for any crew that's waiting.
fn fit(columns: [Column], is_narrow: Bool, app: App, now: Minute) -> List<FittedColumn> {
  crews = app.office.board.crews.by_id.values
  extremes = [
    crews.find_max_by(crew => crew.number),
    crews.find_max_by(crew => crew.rest_left(now)),
    crews.find_max_by(crew => crew.held(now)),
  ].filter_map(at => at)

  columns.map(column => {
    title = if is_narrow { column.narrow_title } else { column.title }
    widest = extremes.map(at => column.text(app, crews[at], now).size).max() else 0
    FittedColumn { column, title, width: max(title.size, widest) }
  })
}

pub fn Layout.titles(self) {
  ui.column(style: Style { bold: true }, () => @row("Terminal", "Crew", fitted => {
    ui.label(fitted.title, align: fitted.column.align, width: :fixed(fitted.width))
  }))
}

pub fn Layout.heading(self, app: App, station: Id<Station>) {
  count = " ({app.office.board.waiting.members_of(station).size} waiting)"
  name = unicode.truncate(app.station_name(station), max(@width - count.size, 0))
  ui.label("{name}{count}", style: Style { bold: true, color: :cyan })
}

pub fn Layout.crew(self, app: App, id: Id<Crew>, is_next: Bool, now: Minute) {
  crew = app.office.board.crews.at(id)
  station = app.office.board.waiting.owner_of(id) else panic("a crew on the board is at a terminal")
  name = if is_next { "> {crew.name}" } else { "  {crew.name}" }
  @row(app.station_name(station), name, fitted => {
    FittedColumn { column, width, .. } = fitted
    style = Style { color: column.color(app, crew, now) }
    ui.label(column.text(app, crew, now), style: style, align: column.align, width: :fixed(width))
  })
}

// A name that its column would cut too short goes on a row of its own, above the figures.
fn Layout.row(self, terminal: Str, name: Str, cell: fn(FittedColumn)) {
  var names = List<(Str, Size)>(), room = @width - @columns.sum(fitted => fitted.width + 1)
  if @terminal_width is some(width) {
    names.push((terminal, width))
    room -= width + 1
  }

  names.push((name, max(room, 0)))
  ui.column(() => {
    for (text, width) in names {
      if not has_room(text, width) { ui.label(text) }
    }

    ui.row(gap: 1, () => {
      for (text, width) in names {
        ui.label(if has_room(text, width) { text } else { "" }, width: :fixed(width))
      }

      for fitted in @columns { cell(fitted) }
    })
  })
}

// A name that's cut needs one more column, for its ellipsis.
pub fn has_room(name: Str, width: Size) -> Bool {
  unicode.display_width(name) <= width
    or unicode.display_width(unicode.first_graphemes(name, least_shown)) < width
}
