// The rows that list the board's keys. These aren't a `ui.key_help`, which would wrap between a key
// and what it does.
import unicode
import extra/term_ui as ui
import extra/tui { Run }

// A row may end after any word. The first word of a key's help has that key.
data Word { key: Char?, text: Text }

pub type KeyHelp { words: List<Word> = [] }

pub fn KeyHelp.new() -> KeyHelp { KeyHelp {} }

// Adds the key to the help, and returns true when it's pressed.
pub fn KeyHelp.is_pressed(edit self, key: Char, help: Str) -> Bool {
  for at, text in help.split(' ').list() {
    @words.push(Word { key: if at == 0 { key } else { none }, text })
  }

  ui.is_pressed(:char(key))
}

pub fn KeyHelp.show(self) {
  ui.with_size(height: :fit, (width, _) => ui.styled_text(@runs(width)))
}

fn KeyHelp.runs(self, width: Size) -> List<Run> {
  var runs = List<Run>(), column = 0
  for word in @words {
    key = word.key.map(char => "{char} ") else ""
    gap = if word.key is none { " " } else { "  " }
    size = unicode.display_width("{key}{word.text}")
    if column > 0 {
      fits = column + gap.size + size <= width
      runs.push(Run { text: if fits { gap } else { "\n" } })
      column = if fits { column + gap.size } else { 0 }
    }

    runs.push(Run { text: key })
    runs.push(Run { text: word.text, style: ui.theme().muted })
    column += size
  }

  runs
}
