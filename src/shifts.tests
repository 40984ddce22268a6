// These tests run copies of the real program on one simulated machine.
import extra/tui
import server/scenarios {
  HostProcess, becomes_true, main_host, read_file, remove_file, run_command, start_command, wait,
  write_file,
}
import ./desks { left, lost_board_warning }
import ./main
import ./office_files { header }

fn screen_of(board: HostProcess) -> Text {
  var pane = tui.Pane.new(80, 24, 0)
  _ = pane.push(board.terminal_output().bytes)
  pane.frame(0).text()
}

fn shows(board: HostProcess, text: Str) -> Bool {
  becomes_true(2s, () => screen_of(board).contains(text))
}

fn start_board() -> HostProcess { start_command("office", has_terminal: true) }

// Returns the pay on each line of the payroll file.
fn paid_minutes() -> List<Int> {
  text = read_file("office/payroll.csv") else return []
  text.lines()[1..].map(row => row.split(',').get(8)?.to_int() else panic("a row has its pay"))
}

test "the board keeps time with no key pressed" with scenarios {
  scenarios.run(main.main, autostart: false, () => {
    board = start_command("office --rest 0:02 --threshold 0:01", has_terminal: true)
    board.type_text("nElko\ra7\rAda\r>")
    expect shows(board, "No crew at Elko is rested")
    wait(3m)
    expect shows(board, "> Ada")
    board.type_text(">q")
    expect board.wait_for_exit(1s) == 0 and paid_minutes() == [2]
  })
}

test "seconds are dropped, and the screen turns over with the minute" with scenarios {
  scenarios.run(main.main, autostart: false, () => {
    // A test's clock starts just after 09:00.
    board = start_board()
    board.type_text("nElko\ra7\rAda\t\t0:01\r")
    wait(58s)
    board.type_text(">")
    expect shows(board, "No crew at Elko is rested")
    wait(2s)
    expect shows(board, "> Ada")
  })
}

test "a waiting pay line gets one more try as the board stops" with scenarios {
  scenarios.run(main.main, autostart: false, () => {
    board = start_board()
    main_host().edit_disk(disk => disk.denied = ["office/payroll.csv"])
    board.type_text("nElko\ra7\rAda\t\t0\r>")
    expect shows(board, "still have to be sent")

    main_host().edit_disk(disk => disk.denied = [])
    if each(false, true) { board.signal(:term) } else { board.type_text("q") }
    expect board.wait_for_exit(1s) is not none and paid_minutes() == [0]
  })
}

test "two clerks who start together can't both call the same crew" with scenarios {
  scenarios.run(main.main, autostart: false, () => {
    setup = start_board()
    setup.type_text("nElko\ra7\rAda\t\t0\rq")
    expect setup.wait_for_exit(1s) == 0

    (first, second) = (start_board(), start_board())
    first.type_text(">")
    second.type_text(">")
    expect shows(first, "Called Ada") != shows(second, "Called Ada")
    expect (first.wait_for_exit(1s) == 1) != (second.wait_for_exit(1s) == 1)
    expect paid_minutes() == [0]
  })
}

test "whatever fails during a call, the crew is waiting or is paid once" with scenarios {
  scenarios.run(main.main, autostart: false, () => {
    setup = start_board()
    setup.type_text("nElko\ra7\rAda\t\t0\rq")
    expect setup.wait_for_exit(1s) == 0

    was_called = simulate(() => {
      board = start_board()
      board.type_text(">")
      is_called = shows(board, "Called Ada")
      board.signal(:kill)
      _ = board.wait_for_exit(1s)
      is_called
    })

    next = start_board()
    is_home = shows(next, "Elko (0 waiting)")
    expect is_home or (not was_called and shows(next, "Elko (1 waiting)"))
    expect paid_minutes().size == Int(is_home)
  })
}

test "whatever fails as a call is taken back, the crew is home and paid, or waiting and not"
    with scenarios {
  scenarios.run(main.main, autostart: false, () => {
    setup = start_board()
    setup.type_text("nElko\ra7\rAda\t2027-02-28 16:15\r>q")
    expect setup.wait_for_exit(1s) == 0

    was_taken_back = simulate(() => {
      board = start_board()
      board.type_text("<\r!")
      is_taken_back = shows(board, "Took back line 1")
      board.signal(:kill)
      _ = board.wait_for_exit(1s)
      is_taken_back
    })

    next = start_board()
    is_waiting = shows(next, "Elko (1 waiting)")
    expect is_waiting or (not was_taken_back and shows(next, "Elko (0 waiting)"))
    expect paid_minutes() == [45, -45][..if is_waiting { 2 } else { 1 }]
  })
}

test "whatever fails during a rename, the terminal has one name, with its crew and its call"
    with scenarios {
  scenarios.run(main.main, autostart: false, () => {
    setup = start_board()
    setup.type_text("nElko\ra7\rAda\t\t0\ra8\rBo\r>q")
    expect setup.wait_for_exit(1s) == 0

    was_renamed = simulate(() => {
      board = start_board()
      board.type_text("=Carlin\r")
      is_renamed = shows(board, "Renamed Elko to Carlin.")
      board.signal(:kill)
      _ = board.wait_for_exit(1s)
      is_renamed
    })

    next = start_board()
    name = if was_renamed or shows(next, "Carlin") { "Carlin" } else { "Elko" }
    expect shows(next, "{name} (1 waiting)") and paid_minutes() == [0]
    next.type_text("<\r!")
    expect shows(next, "{name} (2 waiting)")
  })
}

test "whatever becomes of a start, an older board is warned of until the clerk changes the board"
    with scenarios {
  scenarios.run(main.main, autostart: false, () => {
    setup = start_board()
    setup.type_text("nElko\ra7\rAda\t\t0\rq")
    expect setup.wait_for_exit(1s) == 0
    backup = read_file("office/board.json") else panic("the board was saved")
    shift = start_board()
    shift.type_text(">a8\rBo\rq")
    expect shift.wait_for_exit(1s) == 0
    write_file("office/board.json", backup)

    (command, has_terminal) = (each("office", "office --threshold 12"), each(true, false))
    simulate(() => {
      board = start_command(command, has_terminal: has_terminal)
      _ = shows(board, "Elko")
      board.signal(:kill)
      _ = board.wait_for_exit(1s)
    })

    next = start_board()
    expect shows(next, "Check who is waiting")
    next.type_text("a8\rBo\rq")
    expect next.wait_for_exit(1s) == 0

    last = start_board()
    expect shows(last, "Elko (1 waiting)") and not shows(last, "Check who is waiting")
  })
}

// Starts the board of `Desk.with_ogden`, by a test's clock.
fn start_with_ogden() -> HostProcess {
  board = start_board()
  board.type_text("nElko\r")
  for at, name in ["Pat Huxley", "Cy Young", "Ada King"] {
    board.type_text("a{at + 1}\r{name}\t2027-02-28 8:0{at + 1}\r")
  }

  board.type_text("nOgden\r{left}")
  board
}

test "an emptied UTF-16 payroll.csv can't be read at a start, but is started afresh at a send"
    with scenarios {
  scenarios.run(main.main, autostart: false, () => {
    setup = start_with_ogden()
    setup.type_text(">q")
    expect setup.wait_for_exit(1s) == 0
    write_file("office/payroll.csv", [0xff, 0xfe])

    board = start_board()
    expect shows(board, "payroll.csv can't be read")
    board.type_text(">")
    expect shows(board, "Called Cy Young") and not screen_of(board).contains("payroll.csv")
    expect read_file("office/payroll.csv")
      == "{header}2,2,Cy Young,Elko,2027-02-28T08:02:00Z,2027-03-01T09:00:00Z,1498,960,538,\n"
    board.type_text("q")
    expect board.wait_for_exit(1s) == 0

    write_file("office/payroll.csv", [0xff, 0xfe])
    remove_file("office/board.json")
    refused = run_command("office")
    expect refused.exit_code == 1
    expect refused.stderr.contains("board.json is gone, and payroll.csv can't be read")
  })
}

test "an older board, a wiped line and a file that takes no lines each have their warning"
    with scenarios {
  scenarios.run(main.main, autostart: false, () => {
    setup = start_with_ogden()
    setup.type_text(">>")
    expect shows(setup, "Called Cy Young")
    backup = read_file("office/board.json") else panic("the board was saved")
    setup.type_text(">q")
    expect setup.wait_for_exit(1s) == 0

    file = read_file("office/payroll.csv") else panic("the lines were sent")
    kept = file.lines().filter(row => not row.starts_with("2,"))
    write_file("office/payroll.csv", kept.map(row => "{row.replace(",", ";")}\n").join(""))
    write_file("office/board.json", backup)

    board = start_board()
    wiped = "1 line is missing from payroll.csv: line 2."
    expect shows(board, "Elko (0 waiting)")
    expect shows(board, wiped) and shows(board, lost_board_warning)

    board.type_text("<\r!")
    expect shows(board, "Cy Young (2) is waiting at Elko.") and shows(board, "Elko (1 waiting)")
    screen = screen_of(board)
    expect screen.cut_text("payroll.csv has no header").1 is some(below) and below.contains(wiped)
    board.type_text("q")
    expect board.wait_for_exit(1s) == 1
  })
}

test "README.md's first shift runs as it's shown" with scenarios {
  scenarios.run(main.main, autostart: false, () => {
    board = start_command("practice --threshold 0:00", has_terminal: true)
    board.type_text("nElko\ra1042\rJosé Martín\t0:00\t0:00\ra77\rAda King\r")
    table_rows = """
      Crew                           Number Arrived          Rest left Held Pay (min)
      Elko (2 waiting)
      > José Martín                    1042 2027-03-01 00:00    rested 9:00       540
        Ada King                         77 2027-03-01 09:00     10:00 0:00         0
      """
    expect shows(board, "Elko (2 waiting)")
    expect screen_of(board).lines()[2..6].map(row => row.trim_end()).join("\n") == table_rows

    board.type_text(">")
    expect shows(board, "Called José Martín (1042) home from Elko. Pay: 540 minutes.")
    board.type_text("q")
    expect board.wait_for_exit(1s) == 0
    expect read_file("practice/payroll.csv")
      == "{header}1,1042,José Martín,Elko,2027-03-01T00:00:00Z,2027-03-01T09:00:00Z,540,0,540,\n"
  })
}
