// A row of one of the tables, whichever layout has chosen its widths.
import unicode
import extra/term_ui as ui
import extra/tui { Style }

pub const max_terminal_width = 16

// The first 12 characters of a name, and the two of the mark before a crew's.
const least_shown = 14

// A layout, which shows the row of titles above its table.
pub trait Titled { titles(self) }

pub data Cell {
  text: Text,
  width: Size,
  align: ui.Align = :left,
  style: Style = Style {},
  is_name: Bool = false,
}

// A name that its column would cut too short goes on a row of its own, above the figures.
fn Cell.goes_above(self) -> Bool { @is_name and not has_room(@text, @width) }

// A name that's cut needs one more column, for its ellipsis.
pub fn has_room(name: Str, width: Size) -> Bool {
  unicode.display_width(name) <= width
    or unicode.display_width(unicode.first_graphemes(name, least_shown)) < width
}

pub fn show(cells: [Cell], style: Style = Style {}) {
  ui.column(style: style, () => {
    for cell in cells {
      if cell.goes_above() { ui.label(cell.text) }
    }

    ui.row(gap: 1, () => {
      for cell in cells {
        text: Str = if cell.goes_above() { "" } else { cell.text }
        ui.label(text, style: cell.style, align: cell.align, width: :fixed(cell.width))
      }
    })
  })
}

pub fn show_titles(cells: [Cell]) { show(cells, Style { bold: true }) }
