// The state of the interface, and what the clerk can do to it.
import idmap { Id }
import unicode
import zone { Zone }
import ./boards { Board, Refusal, Station }
import ./crews { Crew, Name }
import ./minutes { time_text }

// A row of the board is a terminal's heading, or a crew below it.
pub type Row = heading(Id<Station>) | crew(Id<Crew>)

pub type Dialog = new_station

// What has been typed in the open dialog.
pub data Form { name: Text = "" }

// The outcome of the clerk's last action.
pub type Notice = done(Text) | refused(Text)

pub data App {
  board: Board,
  local: Zone,
  // A position in `rows`.
  selected: Size = 0,
  dialog: Dialog? = none,
  form: Form = Form {},
  notice: Notice? = none,
}

// Lists the terminals by name, each followed by its queue.
pub fn App.rows(self) -> List<Row> {
  var rows = List<Row>()
  for station in @board.stations.by_id.ids().sorted_by(id => @board.stations.name_of(id)) {
    rows.push(:heading(station))
    for id in @board.queue(station) { rows.push(:crew(id)) }
  }

  rows
}

pub fn App.station_name(self, station: Id<Station>) -> Str { @board.stations.at(station).name }

fn App.select(edit self, row: Row) {
  @selected = @rows().find(row) else panic("only a row that's on the board is selected")
}

pub fn App.open(edit self, take dialog: Dialog) {
  (@dialog, @form, @notice) = (dialog, Form {}, none)
}

pub fn App.cancel(edit self) { (@dialog, @notice) = (none, none) }

fn App.finish(edit self, take message: Text) { (@dialog, @notice) = (none, :done(message)) }

// A dialog stays open, so that what was typed can be corrected.
fn App.refuse(edit self, take message: Text) { @notice = :refused(message) }

fn App.explain(self, refusal: Refusal) -> Text {
  match refusal {
    :terminal_exists => "That terminal is already on the board."
    :already_away(station) => "That crew is already waiting at {@station_name(station)}."
    :arrives_in_future => "That time is still to come. For an earlier day, type the date too."
    :before_last_call(called) => {
      "That crew can't arrive before its last call, at {time_text(called, @local)}."
    }
  }
}

pub fn App.add_station(edit self) {
  name = Name.of(unicode.trim(@form.name)) else return @refuse("Type the terminal's name.")
  station = @board.add_station(name) catch refusal { return @refuse(@explain(refusal)) }
  @select(:heading(station))
  @finish("Added {name}.")
}
