// What the screen shows, and what each key does.
import idmap { Id }
import extra/term_ui as ui
import extra/tui { Style }
import ./app { App, Notice, Row }
import ./call_layouts { CallLayout }
import ./crews { Crew }
import ./histories { PayLine }
import ./key_helps { KeyHelp }
import ./layouts { Layout }
import ./minutes { Minute, length_text, time_text }
import ./stations { Station }
import ./table_rows { Titled }

// This runs again after every key or timer, so change the state only inside a handler, such as
// `if ui.is_pressed(…)` or `if ui.every(…)`.
pub fn show(edit app: App, now: Minute) {
  // The timer's only job is to make the view run again, so that the times stay current.
  _ = ui.every("clock", 1s)

  title_line(app, now)
  ui.separator()
  crew_table(edit app, now)
  ui.separator()
  trouble_warning(edit app)
  wiped_warning(app.office.wiped_numbers)

  var help = KeyHelp.new()
  selected = app.selected_station()
  if selected is some(station) { station_keys(edit app, edit help, station, now) }
  if help.is_pressed('/', "find") { app.open(:find) }
  if help.is_pressed('<', "calls") { app.open(:calls) }
  if help.is_pressed('n', "terminal") { app.open(:new_station) }
  if help.is_pressed('q', "quit") { ui.quit() }

  // This comes last, since the help of the others just fills a row of 80 columns.
  if selected is some(station) and help.is_pressed('=', "rename") { app.open(:renaming(station)) }

  if app.dialog is none {
    notice_line(app.notice)
    help.show()
  }

  match app.dialog {
    some(:new_station) => station_dialog(edit app)
    some(:renaming(station)) => rename_dialog(edit app, station)
    some(:arrival(station)) => arrival_dialog(edit app, station, now)
    some(:find) => find_dialog(edit app, now)
    some(:removal(row)) => removal_dialog(edit app, row)
    some(:calls) => calls_dialog(edit app)
    some(:taking_back(at)) => take_back_dialog(edit app, at)
    none => {}
  }
}

fn station_keys(edit app: App, edit help: KeyHelp, station: Id<Station>, now: Minute) {
  if help.is_pressed('a', "arrival") { app.open(:arrival(station)) }

  // A call goes to payroll at once, so its key isn't one that a name typed in the wrong place has.
  // The help names the terminal, whose heading may have scrolled out of sight.
  if help.is_pressed('>', "train ready at {app.station_name(station)}") {
    app.train_ready(station, now)
  }

  if help.is_pressed('x', "remove") { app.ask_to_remove() }
  if ui.is_pressed(:left) { app.step_to_station(-1) }
  if ui.is_pressed(:right) { app.step_to_station(1) }
}

fn title_line(app: App, now: Minute) {
  ui.row(gap: 3, () => {
    ui.label("Away Terminal Pool Board", style: Style { bold: true })
    ui.label("Pay starts after {length_text(app.office.board.terms.threshold)}", width: :fill)
    ui.label(time_text(now, app.local))
  })
}

const warning_style = Style { color: :red, bold: true }

// This stays on the screen, and the office keeps trying, until the trouble is over.
fn trouble_warning(edit app: App) {
  trouble = app.office.trouble else return
  ui.text(trouble, style: warning_style)
  if ui.every("retry", 5s) { app.office.save_and_send() }
}

fn wiped_warning(wiped: [Size]) {
  lowest = wiped.min() else return
  finding = if wiped.size == 1 {
    "1 line is missing from payroll.csv: line {lowest}."
  } else {
    "{wiped.size} lines are missing from payroll.csv, the lowest being line {lowest}."
  }

  ui.text("{finding} Tell payroll.", style: warning_style)
}

fn notice_line(notice: Notice?) {
  match notice {
    some(:done(message)) => ui.text(message, style: Style { color: :green })
    some(:refused(message)) => ui.text(message, style: ui.theme().error)
    none => ui.label("")
  }
}

fn crew_table(edit app: App, now: Minute) {
  rows = app.rows()
  if rows.is_empty() {
    ui.text("There are no terminals yet. Press n to add one.")
    return ui.spacer()
  }

  next_out = Set.of(
    app.office.board.stations.by_id.ids().filter_map(id => app.office.board.next_to_call(id, now))
  )

  ui.with_size((width, _) => {
    layout = Layout.for_board(app, width, now)
    layout.titles()
    app.selected = ui.list("board", rows.size, app.selected, at => match rows[at] {
      :heading(station) => layout.heading(app, station)
      :crew(id) => layout.crew(app, id, next_out.has(id), now)
    })
  })
}

fn station_dialog(edit app: App) {
  dialog(edit app, "New terminal", "Enter add", (edit inside) => {
    if field("Name", edit inside.form.name) { inside.add_station() }
  })
}

fn rename_dialog(edit app: App, station: Id<Station>) {
  dialog(edit app, "Rename a terminal", "Enter rename", (edit inside) => {
    ui.text("Present name {inside.station_name(station)}")
    if field("New name", edit inside.form.name) { inside.rename_station(station) }
  })
}

fn arrival_dialog(edit app: App, station: Id<Station>, now: Minute) {
  dialog(
    edit app,
    "Arrival at {app.station_name(station)}",
    "Tab next field  Enter record",
    (edit inside) => {
      usual_rest = length_text(inside.office.board.terms.usual_rest)
      if field("Crew number", edit inside.form.number) { ui.focus("Name") }
      is_entered = [
        field("Name", edit inside.form.name),
        field("Arrived", edit inside.form.arrived, "now, or Tab here and type a time"),
        field("Rest", edit inside.form.rest, usual_rest),
      ]
      if is_entered.has(true) { inside.record_arrival(station, now) }
    },
  )
}

fn find_dialog(edit app: App, now: Minute) {
  dialog(edit app, "Find a crew", "↑↓ choose  Enter go to the crew", (edit inside) => {
    query_field(edit inside, "Name", "any part of it", App.go_to_match)
    inside.form.selected_match = match_table(
      inside.matches(),
      inside.form.selected_match,
      height: 8,
      if_empty: "No waiting crew has such a name.",
      fit: width => Layout.for_search(inside, width, now),
      show_match: (layout, id) => layout.crew(inside, id, is_next_out(inside, id, now), now),
    )
  })
}

fn is_next_out(app: App, id: Id<Crew>, now: Minute) -> Bool {
  station = app.office.board.waiting.owner_of(id) else panic("a match is waiting somewhere")
  app.office.board.next_to_call(station, now) == id
}

fn removal_dialog(edit app: App, row: Row) {
  dialog(edit app, "Remove a mistake", "! remove", (edit inside) => {
    ui.text("Remove {inside.describe(row)}?")
    if row is :crew(_) { ui.text("The crew gets no pay line for it.") }

    // No name has this key, so one that's typed in the wrong place can't confirm.
    if ui.is_pressed(:char('!')) { inside.remove(row) }
  })
}

fn calls_dialog(edit app: App) {
  dialog(edit app, "Recent calls", "↑↓ choose  Enter take back", width: :fill, (edit inside) => {
    query_field(edit inside, "Crew", "part of a name, or a number", App.ask_to_take_back)
    is_narrowed = not inside.form.name.is_blank()
    inside.form.selected_match = match_table(
      inside.matching_calls(),
      inside.form.selected_match,
      height: 10,
      if_empty: if is_narrowed { "No call matches." } else { "There are no calls to list." },
      fit: width => CallLayout.new(inside, width),
      show_match: (layout, at) => layout.call(inside, at),
    )
  })
}

fn take_back_dialog(edit app: App, at: Size) {
  dialog(edit app, "Take a call back", "! take back", (edit inside) => {
    PayLine { number, crew, station, pay, .. } = inside.office.board.history.line_at(at)
    ui.text("Take back the call of {crew.name} ({crew.number}) from {station}?")
    destination = inside.office.board.destination(at)
    if destination.is_renamed { ui.text("That terminal was renamed {destination.name}.") }
    ui.text("That cancels line {number}, and its pay of {pay} min.")

    // As for a removal, no name has the key that confirms.
    if ui.is_pressed(:char('!')) { inside.take_back(at) }
    if ui.is_pressed(:escape) { inside.back_to_calls() }
  })
}

// The field above a `match_table`. Typing in it goes back to the first match.
fn query_field(edit app: App, title: Str, placeholder: Str, at_enter: fn(edit App)) {
  if field(title, edit app.form.name, placeholder) { at_enter(edit app) }
  if ui.has_changed("query", app.form.name) { app.form.selected_match = 0 }
}

// `fit` makes the layout for a width. Returns the position of the match that's now selected.
fn match_table<Match, L: Titled>(
  matches: [Match],
  selected: Size,
  height: Size,
  if_empty: Str,
  fit: fn(Size) -> L,
  show_match: fn(L, Match),
) -> Size {
  if matches.is_empty() {
    ui.label(if_empty)
    return 0
  }

  var chosen = selected
  ui.with_size(height: :fit, (width, _) => {
    layout = fit(width)
    layout.titles()
    chosen = ui.list(
      "matches",
      matches.size,
      chosen,
      takes_focus: false,
      height: :fixed(height),
      at => { show_match(layout, matches[at]) },
    )
  })

  chosen
}

// A box that Esc closes, which shows why an action in it was refused. `keys` is its help.
fn dialog(
  edit app: App,
  title: Str,
  keys: Str,
  width: ui.Length = :fixed(72),
  contents: fn(edit App),
) {
  ui.dialog(title, title, width: width, () => {
    contents(edit app)
    notice_line(app.notice)
    ui.label("{keys}  Esc cancel", style: ui.theme().muted)
    if ui.is_pressed(:escape) { app.close() }
  })
}

// Returns true at Enter.
fn field(title: Str, edit value: Text, placeholder: Str = "") -> Bool {
  var is_entered = false
  ui.row(() => {
    ui.label(title, width: :fixed(13))
    is_entered = ui.text_input(title, edit value, placeholder: placeholder)
  })

  is_entered
}
