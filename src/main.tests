// These tests run the real main on a fake terminal. Time is simulated, so waiting takes no time.
import sockets { FakeSignals }
import system { FakeDisk, FakeEnv, FakeLog, FakeStdin, FakeStdout }
import unix { FakeTerminal }
import ./office_files { board_file, payroll_file }

with Env = FakeEnv { vars: Map(), arguments: ["office"] },
  Fs, Disk, FileInfo, FileControl = FakeDisk.new(),
  Log = FakeLog.new(),
  Signals = FakeSignals.new(),
  Stdin = FakeStdin { input: [], stays_open: true },
  Stdout, Console = FakeStdout.new(),
  Terminal = FakeTerminal.new()

test "q quits, and the terminal is put back" {
  // If the q were lost, the program would rightly keep running.
  run_as_written()
  Stdin.after(1s, "nElko\r")
  Stdin.after(2s, "q")
  expect main() == 0 and Terminal.mode is :normal
  expect Stdout.out.contains("Elko")
}

test "Ctrl-C isn't a success" {
  run_as_written()
  Stdin.after(1s, "\x03")
  expect main() == 130
}

test "the terminal is put back after SIGTERM" {
  run_as_written()  // If the signal were lost, the program would rightly keep running.
  Signals.after(1s, :term)
  _ = main()
  expect Terminal.mode is :normal and Signals.exit_signal == :term
}

test "it says so if there's no terminal" {
  Terminal.attached = false
  expect main() == 1 and Log.lines.any(line => line.contains("can't use the terminal"))
}

test "the board and its terms are there at the next start" {
  run_as_written()
  Env.arguments = ["office", "--rest", "8:30", "--threshold", "12"]
  Stdin.after(1s, "nElko\rq")
  expect main() == 0

  Env.arguments = ["office"]
  Stdin.after(1s, "a7\rAda\rq")
  expect main() == 0
  office = Office.open("office")
  board = office.board
  expect board.terms.threshold == 720 and board.crews.by_id.values.map(crew => crew.rest) == [510]
}

test "times are typed and shown in the computer's time zone, and paid in UTC" {
  run_as_written()

  // A test's clock starts at 2027-03-01 09:00 in UTC, which is 02:00 in this zone.
  Env.vars["TZ"] = "MST7"
  Stdin.after(1s, "nElko\ra7\rAda\t2027-02-28 09:15\r")
  Stdin.after(2s, ">q")
  expect main() == 0
  expect Stdout.out.contains("02:00") and not Stdout.out.contains("16:15")
  expect io.read_text(payroll_file)
    .ends_with("\n1,7,Ada,Elko,2027-02-28T16:15:00Z,2027-03-01T09:00:00Z,1005,960,45,\n")
}

test "an unknown time zone isn't taken for UTC" {
  run_as_written()
  Env.vars["TZ"] = "Nowhere/Elko"
  expect main() == 2 and Fs.files.is_empty()
}

test "a wrong option is refused before anything is written" {
  run_as_written()
  Env.arguments = ["office", each("--rest", "--threshold"), "1.5"]
  expect main() == 2 and Fs.files.is_empty()
}

test "an option that's written as railroaders write a time is refused, with the form to use" {
  run_as_written()
  Stdin.after(1s, "nElko\rq")
  expect main() == 0

  (option, slip) = each(("--threshold", "1600"), ("--rest", "0800"))
  files = copy Fs.files
  Env.arguments = ["office", option, slip]
  Stdin.after(1s, "q")
  expect main() == 2 and Fs.files == files
  expect Log.lines.any(line => line.contains("{option} takes hours and minutes, as in 10:30"))
}

test "a threshold may be two digits of hours, or any length that has a colon" {
  run_as_written()
  (typed, threshold) = each(("16", 960), ("100:00", 6000))
  Env.arguments = ["office", "--threshold", typed]
  Stdin.after(1s, "q")
  expect main() == 0
  office = Office.open("office")
  expect office.board.terms.threshold == threshold
}

test "an option changes only its own term" {
  run_as_written()
  Env.arguments = ["office", "--rest", "8:30", "--threshold", "12"]
  Stdin.after(1s, "q")
  expect main() == 0

  (option, rest, threshold) = each(("--rest", 0, 720), ("--threshold", 510, 0))
  Env.arguments = ["office", option, "0"]
  Stdin.after(1s, "q")
  expect main() == 0
  office = Office.open("office")
  expect office.board.terms.usual_rest == rest and office.board.terms.threshold == threshold
}

test "it says so if the board is damaged" {
  run_as_written()
  io.make_folders("office")
  io.save(board_file, "shopping list")
  expect main() == 1
    and Log.lines.any(line => line.starts_with("pool-board: board.json is damaged"))
}

test "quitting with a pay line unsent is a failure, and the next start sends it" {
  run_as_written()
  Fs.denied = ["office/payroll.csv"]
  Stdin.after(1s, "nElko\ra7\rAda\t\t0\r>q")
  expect main() == 1 and Log.lines.any(line => line.contains("still have to be sent"))

  Fs.denied = []
  Stdin.after(1s, "q")
  expect main() == 0 and io.read_text(payroll_file).contains("\n1,7,Ada,Elko,")
}

test "quitting is a failure too if payroll couldn't have read the line, and says what to do" {
  run_as_written()
  io.make_folders("office")
  io.save(payroll_file, "line;crew;name;terminal;arrived;called\n")
  Stdin.after(1s, "nElko\ra7\rAda\t\t0\r>q")
  expect main() == 1 and Log.lines.any(line => line.contains("Move the file away."))
}

test "a wiped line is shown, but isn't a failure" {
  run_as_written()
  Stdin.after(1s, "nElko\ra7\rAda\t\t0\r>q")
  expect main() == 0
  open_copy = io.read(payroll_file)
  Stdin.after(1s, "a8\rBo\t\t0\r>q")
  expect main() == 0 and not Stdout.out.contains("missing")

  io.save(payroll_file, open_copy)
  Stdin.after(1s, "q")
  expect main() == 0 and Stdout.out.contains("missing")
}

test "a board whose count of lines is below an unsent line's number is damaged" {
  run_as_written()
  Stdin.after(1s, "nElko\ra7\rAda\t\t0\rq")
  expect main() == 0
  io.make_folders(payroll_file)
  Stdin.after(1s, ">q")
  expect main() == 1

  lowered = io.read_text(board_file).replace(`"line_count":1`, `"line_count":0`)
  io.save(board_file, lowered)
  Stdin.after(1s, "q")
  expect main() == 1
    and Log.lines.any(line => line.starts_with("pool-board: board.json is damaged"))
  expect io.read_text(board_file) == lowered
}

test "the clerk is told if board.json is gone, and payroll gets no second line 1" {
  run_as_written()
  Stdin.after(1s, "nElko\ra7\rAda\t\t0\r>q")
  expect main() == 0 and not Stdout.out.contains("lost")

  io.remove(board_file)
  Stdin.after(1s, "nElko\ra8\rBo\t\t0\r>q")
  expect main() == 0 and Stdout.out.contains("lost")
  expect io.read_text(payroll_file).contains("\n2,8,Bo,Elko,")
}

test "the clerk is still told of a lost board if the first start had no terminal" {
  run_as_written()
  Stdin.after(1s, "nElko\ra7\rAda\t\t0\r>q")
  expect main() == 0

  io.remove(board_file)
  Terminal.attached = false
  expect main() == 1

  Terminal.attached = true
  Stdin.after(1s, "q")
  expect main() == 0 and Stdout.out.contains("lost")
}
