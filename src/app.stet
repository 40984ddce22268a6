// The state of the interface, and what the clerk can do to it.
import idmap { Id }
import io
import unicode
import zone { Zone }
import extra/fuzzy
import ./boards { Board, Refusal, max_minutes_back }
import ./crews { Crew, CrewNumber, Name }
import ./minutes { Minute, length_text, read_length, read_time, time_text }
import ./offices { Office }
import ./stations { Station }

// A row of the board is a terminal's heading, or a crew below it.
pub type Row = heading(Id<Station>) | crew(Id<Crew>)

pub type Dialog =
  | new_station
  | renaming(Id<Station>)
  | arrival(Id<Station>)
  | find
  | removal(Row)
  | calls
  | taking_back(at: Size)  // a position in the board's history

// What has been typed in the open dialog.
pub data Form {
  name: Text = "",
  number: Text = "",
  arrived: Text = "",
  rest: Text = "",
  selected_match: Size = 0,
}

// The outcome of the clerk's last action.
pub type Notice = done(Text) | refused(Text)

pub data App {
  office: Office,
  local: Zone,
  // A position in `rows`.
  selected: Size = 0,
  dialog: Dialog? = none,
  form: Form = Form {},
  notice: Notice? = none,
}

pub fn App.new(take office: Office, take local: Zone) -> App {
  var app = App { office, local }
  if app.office.board.was_behind {
    app.refuse("board.json was lost or older than payroll.csv. Check who is waiting.")
  } else if app.office.unchecked is some(reason) {
    app.refuse("Check who is waiting. Calls may be missed, as payroll.csv can't be read: {reason}")
  }

  app
}

// Lists the terminals by name, each followed by its queue.
pub fn App.rows(self) -> List<Row> {
  var rows = List<Row>()
  for station in @office.board.stations.by_id.ids()
      .sorted_by(id => @office.board.stations.name_of(id)) {
    rows.push(:heading(station))
    for id in @office.board.queue(station) { rows.push(:crew(id)) }
  }

  rows
}

pub fn App.station_name(self, station: Id<Station>) -> Str {
  @office.board.stations.at(station).name
}

// Returns the terminal of the selected row, or none if the board has no terminals.
pub fn App.selected_station(self) -> Id<Station>? {
  match try @rows().get(@selected) {
    :heading(station) => station
    :crew(id) => @office.board.waiting.owner_of(id)
  }
}

// Selects the heading of the next terminal, or with a step of -1 the one before, if there is one.
pub fn App.step_to_station(edit self, step: Int) {
  headings = @rows().filter(row => row is :heading(_))
  current = headings.find(:heading(@selected_station() else return)) else panic("it has a heading")
  if headings.get(current + step) is some(heading) { @select(heading) }
}

fn App.select(edit self, row: Row) {
  @selected = @rows().find(row) else panic("only a row that's on the board is selected")
}

// Returns the waiting crews whose names match what has been typed, with the best first.
pub fn App.matches(self) -> List<Id<Crew>> {
  waiting = @rows().filter_map(row => if row is :crew(id) { some(id) } else { none })
  names: List<Text> = waiting.map(id => @office.board.crews.at(id).name)
  @name_query().best_match_indexes(names, names.size).map(index => waiting[index])
}

// A capital in the query would make it case-sensitive, and Caps Lock would then find nobody.
fn App.name_query(self) -> fuzzy.Query { fuzzy.query(unicode.lower(@form.name)) }

pub fn App.go_to_match(edit self) {
  id = @matches().get(@form.selected_match) else return
  @select(:crew(id))
  @close()
}

// Returns where the history has the calls that match what has been typed, with the newest first.
pub fn App.matching_calls(self) -> List<Size> {
  history = @office.board.history
  (query, number) = (@name_query(), typed_number(@form.name))
  history.listed().filter(at => {
    crew = history.line_at(at).crew
    crew.number == number or query.score(crew.name) is not none
  })
}

// The form is kept, so that Esc goes back to the list as it was.
pub fn App.ask_to_take_back(edit self) {
  if @matching_calls().get(@form.selected_match) is some(at) { @dialog = :taking_back(at) }
}

pub fn App.back_to_calls(edit self) { (@dialog, @notice) = (:calls, none) }

pub fn App.open(edit self, take dialog: Dialog) {
  (@dialog, @form, @notice) = (dialog, Form {}, none)
}

pub fn App.close(edit self) { (@dialog, @notice) = (none, none) }

fn App.finish(edit self, take message: Text) { (@dialog, @notice) = (none, :done(message)) }

// A dialog stays open, so that what was typed can be corrected.
fn App.refuse(edit self, take message: Text) { @notice = :refused(message) }

fn App.explain(self, refusal: Refusal) -> Text {
  match refusal {
    :terminal_exists => "That terminal is already on the board."
    :terminal_has_crews => "That terminal still has crews waiting."
    :already_away(station) => "That crew is already waiting at {@station_name(station)}."
    :arrives_in_future => "That time is still to come. For an earlier day, type the date too."
    :arrives_too_long_ago => {
      limit = "{max_minutes_back / (24 * 60)} days ({max_minutes_back.with_commas()} minutes)"
      "That's more than {limit} back. Check the date."
    }
    :before_last_call(called) => {
      "That crew can't arrive before its last call, at {time_text(called, @local)}."
    }
    :no_line_number => "No pay line number is left, so nobody was called. Check payroll.csv."
    :already_taken_back => "That call was already taken back."
    :called_again => "That crew has a later call that stands."
    :terminal_gone(name) => "That terminal was removed. Add {name} with n first."
    :no_number_to_cancel => "No pay line number is left, so the call stands. Check payroll.csv."
  }
}

// Returns none, and tells the clerk why, if the change wasn't made.
fn App.change<R: Owned>(edit self, make: fn(edit Board) -> R fails Refusal) -> R? {
  @office.change(board => {
    board.was_behind = false  // The clerk has had the warning on the screen.
    make(edit board)
  }) catch e {
    @refuse(match e {
      Refusal(refusal) => @explain(refusal)
      io.Error(reason) => "Not done, since the board can't be saved: {reason}"
    })

    none
  }
}

pub fn App.add_station(edit self) {
  name = @typed_station_name() catch mistake { return @refuse(mistake.message) }
  station = @change(board => board.add_station(name)) else return
  @select(:heading(station))
  @finish("Added {name}.")
}

pub fn App.rename_station(edit self, station: Id<Station>) {
  name = @typed_station_name() catch mistake { return @refuse(mistake.message) }
  message = "Renamed {@station_name(station)} to {name}."
  if @change(board => board.rename_station(station, name)) is none { return }
  @select(:heading(station))
  @finish(message)
}

pub fn App.record_arrival(edit self, station: Id<Station>, now: Minute) {
  crew = @typed_crew(now) catch mistake { return @refuse(mistake.message) }
  id = @change(board => board.arrive(station, crew, now)) else return
  @select(:crew(id))
  @finish("{crew.name} ({crew.number}) is waiting at {@station_name(station)}.")
}

pub fn App.train_ready(edit self, station: Id<Station>, now: Minute) {
  if @office.board.next_to_call(station, now) is none {
    return @refuse(@why_nobody_goes(station, now))
  }

  line = @change(board => board.call(station, now) else panic("a crew is rested")) else return

  // The selection mustn't slip to the next terminal, where a second train would go astray.
  @select(:heading(station))
  pay = line.pay.with_noun("minute", "minutes")
  @finish("Called {line.crew.name} ({line.crew.number}) home from {line.station}. Pay: {pay}.")
}

fn App.why_nobody_goes(self, station: Id<Station>, now: Minute) -> Text {
  waits =
    @office.board.waiting.members_of(station).map(id => @office.board.crews.at(id).rest_left(now))
  shortest = waits.min() else return "No crew is waiting at {@station_name(station)}."
  "No crew at {@station_name(station)} is rested. The first will be in {length_text(shortest)}."
}

pub fn App.take_back(edit self, at: Size) {
  line = @office.board.history.line_at(at)
  id = @change(board => board.take_back(at)) else return
  @select(:crew(id))
  station = @selected_station() else panic("a crew on the board is at a terminal")
  crew = "{line.crew.name} ({line.crew.number})"
  @finish("Took back line {line.number}. {crew} is waiting at {@station_name(station)}.")
}

pub fn App.ask_to_remove(edit self) {
  if @rows().get(@selected) is some(row) { @open(:removal(row)) }
}

pub fn App.describe(self, row: Row) -> Text {
  match row {
    :heading(station) => "the terminal {@station_name(station)}"
    :crew(id) => {
      crew = @office.board.crews.at(id)
      "the arrival of {crew.name} ({crew.number})"
    }
  }
}

// For an arrival, this has all that's needed to type it again.
fn App.removal_message(self, row: Row) -> Text {
  :crew(id) = row else return "Removed {@describe(row)}."
  crew = @office.board.crews.at(id)
  station = @office.board.waiting.owner_of(id) else panic("a crew on the board is at a terminal")
  times = "Arrived {time_text(crew.arrived, @local)}, rest {length_text(crew.rest)}."
  "Removed {@describe(row)} at {@station_name(station)}.\n{times}"
}

pub fn App.remove(edit self, row: Row) {
  message = @removal_message(row)
  outcome = @change(board => match row {
    :heading(station) => board.remove_station(station)
    :crew(id) => board.strike(id)
  })

  if outcome is none { return }

  // The row above a crew belongs to the same terminal, where its arrival may be typed again.
  if @selected > 0 { @selected -= 1 }
  @finish(message)
}

table Mistake | message: Str {
  station     | "Type the terminal's name."
  number      | "Type the crew's number, in digits."
  name        | "Type the crew's name."
  arrived     | "Type the time as 14:05 for today, or as 2027-01-06 23:50."
  rest        | "Type the rest in hours and minutes, as 10:30."
}

fn App.typed_station_name(self) -> Name {
  Name.of(unicode.trim(@form.name)) else fail Mistake.station
}

fn typed_number(text: Str) -> CrewNumber? { CrewNumber.of(try text.trim().parse_digits(10)) }

fn App.typed_crew(self, now: Minute) -> Crew {
  number = typed_number(@form.number) else fail Mistake.number
  name = Name.of(unicode.trim(@form.name)) else fail Mistake.name

  var crew = Crew { number, name, arrived: now, rest: @office.board.terms.usual_rest }
  if not @form.arrived.is_blank() {
    crew.arrived = read_time(@form.arrived, now, @local) else fail Mistake.arrived
  }

  if not @form.rest.is_blank() {
    crew.rest = read_length(@form.rest.trim()) else fail Mistake.rest
  }

  crew
}
