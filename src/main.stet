// pool-board FOLDER
//
// Shows the crews that are held at away terminals, and calls them home.
import cli
import io
import screen_io { ScreenIo }
import system
import terminal
import zone
import extra/term_ui as ui
import ./app { App }
import ./boards { Board }
import ./minutes { Minutes }
import ./offices { Office }
import ./payroll
import ./view

// Shows the crews that are held at away terminals, and calls them home. FOLDER holds the board,
// which remembers the options, and payroll.csv.
data Options {
  folder: cli.File,
  rest: Text?,       // the usual rest for a new arrival (10:00 on a new board)
  threshold: Text?,  // how long a crew is held before its pay starts (16:00 on a new board)
}

Options is cli.Cli {
  folder as "FOLDER", rest as "--rest H:MM", threshold as "--threshold H:MM"
}

// Only an office writes files, and only its `save_and_send` sends a pay line or lets go of one.
claim never uses files except [files.read, Office.open, Office.change, Office.save_and_send]
claim never uses payroll.send except [Office.save_and_send]
claim never uses Board.mark_sent except [Office.save_and_send]

// Only a plain file is read, since a pipe or a device could hold up the board for ever.
claim before io.read(path, _) {
  any io.stat(checked) returned found { checked == path and found?.kind == :file }
}

// How long the program has to finish after a signal such as SIGTERM.
const time_to_stop = 5s

fn read_option(name: LogLine, given: Text?) -> Minutes? {
  minutes.read_length(try given)
    else fail cli.invalid("pool-board", "{name} takes hours and minutes, as in 10:30")
}

fn open_office(folder: Path, rest: Minutes?, threshold: Minutes?) -> Office {
  var office = Office.open(folder)
  if rest is some(given) { office.change(board => board.terms.usual_rest = given) }
  if threshold is some(given) { office.change(board => board.terms.threshold = given) }
  office.save_and_send()
  office
}

// Takes over the terminal, runs the view until it ends, and then puts the terminal back.
fn run_on_screen(edit app: App) -> ui.Ending {
  (ending, received) = terminal.full_screen(time_to_stop, screen => with ScreenIo = screen.io() {
    // `ui.run` would undo an event that panics, and so could bring back a crew that has been paid.
    ui.run_without_undo(ui.Options { uses_alt: false }, (edit provider) => {
      now = minutes.minute_of(Clock.now()) else panic("the clock is between 1970 and 9999")
      with ui.View = edit provider { view.show(edit app, now) }
    })
  })

  // If a signal stopped the program, it exits by that signal once main has returned.
  if received is some(signal) { Signals.exit_with_signal(signal) }
  ending
}

fn main() -> u8 {
  options = cli.read<Options>("pool-board") catch e { return cli.report(e) }
  rest = read_option("--rest", options.rest) catch e { return cli.report(e) }
  threshold = read_option("--threshold", options.threshold) catch e { return cli.report(e) }
  local = zone.local(system.time_zone()) catch e { return io.report(2, "pool-board: {e}") }
  office = open_office(options.folder.path(), rest, threshold) catch e {
    return io.report(1, "pool-board: {e}")
  }

  var app = App.new(office, local)
  ending = run_on_screen(edit app) catch e {
    return io.report(1, "pool-board: can't use the terminal: {e}")
  }

  as_cleanup(() => app.office.save_and_send())
  if app.office.trouble is some(trouble) {
    return io.report(1, "pool-board: {system.unquoted_line(trouble)}")
  }

  match ending {
    :quit => 0
    :interrupted => 130  // as a shell reports Ctrl-C
  }
}
