// A row of one of the tables, whichever layout has chosen its widths.
import unicode
import extra/term_ui as ui
import extra/tui { Style }

pub const max_terminal_width = 16

// The first 12 characters of a name, and the two of the mark before a crew's.
const least_shown = 14

// A layout, which shows the row of titles above its table.
pub trait Titled { titles(self) }

pub data Cell {
  text: Text,
  width: Size,
  align: ui.Align = :left,
  style: Style = Style {},
  is_name: Bool = false,
}

// A name that's cut needs one more column, for its ellipsis.
pub fn has_room(name: Str, width: Size) -> Bool {
  unicode.display_width(name) <= width
    or unicode.display_width(unicode.first_graphemes(name, least_shown)) < width
}

// Call this inside a column. A name that its cell would cut too short goes on a row of its own,
// above the figures.
pub fn show(take cells: List<Cell>) {
  for edit cell in cells {
    if cell.is_name and not has_room(cell.text, cell.width) {
      ui.label(cell.text)
      cell.text.clear()
    }
  }

  ui.row(gap: 1, () => {
    for cell in cells {
      ui.label(cell.text, style: cell.style, align: cell.align, width: :fixed(cell.width))
    }
  })
}

pub fn show_titles(cells: [Cell]) { ui.column(style: Style { bold: true }, () => show(cells)) }
