// pool-board
//
// Shows the crews that are held at away terminals, and calls them home.
import cli
import io
import screen_io { ScreenIo }
import system
import terminal
import zone
import extra/term_ui as ui
import ./app { App }
import ./boards { Board }
import ./minutes
import ./view

// Shows the crews that are held at away terminals, and calls them home.
data Options is cli.Cli {}

// How long the program has to finish after a signal such as SIGTERM.
const time_to_stop = 5s

// Takes over the terminal, runs the view until it ends, and then puts the terminal back.
fn run_on_screen(edit app: App) -> ui.Ending {
  (ending, received) = terminal.full_screen(time_to_stop, screen => with ScreenIo = screen.io() {
    ui.run_without_undo(
      ui.Options { uses_alt: false },
      (edit provider) => with ui.View = edit provider {
        now = minutes.minute_of(Clock.now()) else panic("the clock is between 1970 and 9999")
        view.show(edit app, now)
      },
    )
  })

  // If a signal stopped the program, it exits by that signal once main has returned.
  if received is some(signal) { Signals.exit_with_signal(signal) }
  ending
}

fn main() -> u8 {
  _ = cli.read<Options>("pool-board") catch e { return cli.report(e) }
  local = zone.local(system.time_zone()) catch e { return io.report(2, "pool-board: {e}") }
  var app = App { board: Board.new(), local }
  ending = run_on_screen(edit app) catch e {
    return io.report(1, "pool-board: can't use the terminal: {e}")
  }

  match ending {
    :quit => 0
    :interrupted => 130  // as a shell reports Ctrl-C
  }
}
