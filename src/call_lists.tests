// The list of recent calls, which `<` opens.
import system { FakeDisk }
import zone
import extra/term_ui as ui
import ./crews { Crew }
import ./desks { Desk, down, escape, restart }

with Fs, Disk, FileInfo, FileControl = FakeDisk.new()

test "the list has each call's figures, newest first and selected, and Esc closes it" {
  var desk = Desk.at_elko()
  expect desk.press("").contains("< calls")
  expect desk.press("<").contains("There are no calls to list.")
  _ = desk.press("{escape}>")
  desk.now += 5
  desk.app.local = zone.parse_posix("MST7") else panic("that's a zone")
  _ = desk.press("><")
  expect desk.dialog_rows()[1..4] == [
    "Line Crew Number Terminal Called Pay",
    "2 Cy Young 2 Elko 2027-01-07 01:05 543",
    "1 Pat Huxley 1 Elko 2027-01-07 01:00 539",
  ]
  expect ui.highlighted_text(desk.frame()).contains("543")
  expect not desk.press(escape).contains("Recent calls")
}

test "the list survives a restart, and opens on a board with no terminals" {
  var desk = Desk.at_elko()
  _ = desk.press(">>>x!")
  desk = restart(desk)
  expect desk.press("<").contains("1 Pat Huxley 1 Elko 2027-01-07 08:00 539")
  expect desk.listed() == [3, 2, 1]
}

test "typing narrows the list by name or by a whole crew number, and keeps its order" {
  var desk = Desk.new()
  _ = desk.press("nElko\r")
  for crew in ["1\rMartin", "12\rJosé Martínez", "21\rMo Artin", "7\rBo", "8\rBo 7"] {
    _ = desk.press("a{crew}\t\t0\r>")
  }

  for (typed, lines) in [
    ("MARTIN", "3 2 1"),
    ("jose mrt", "2"),
    ("1", "1"),
    (" 012 ", "2"),
    ("7", "5 4"),
    ("2", ""),
    ("elko", ""),
    (" ", "5 4 3 2 1"),
  ] {
    screen = desk.press("{escape}<{down}{typed}")
    expect desk.listed().map(number => "{number}").join(" ") == lines
    expect screen.contains("No call matches.") == lines.is_empty()
    expect desk.app.form.selected_match == 0
  }
}

test "the list has the last 500 calls" {
  var desk = Desk.new()
  desk.app.office.change(board => {
    elko = board.add_station("Elko")
    for number in 1..=501 {
      _ = board.arrive(elko, Crew { number, name: "Ada", arrived: 0, rest: 0 }, 0)
      _ = board.call(elko, 0)
    }

    board.mark_sent(board.unsent)
  })

  expect desk.press("<").contains("501 Ada 501 Elko")
  expect desk.listed() == List.filled_by(500, at => 501 - at)
}

test "a narrow list puts the terminal and the time on a second row" {
  var desk = Desk.at_elko()
  desk.session.resize((50, 24))
  _ = desk.press("><")
  expect desk.dialog_rows()[1..4]
    == ["Line Crew Number Pay", "1 Pat Huxley 1 539", "2027-01-07 08:00 from Elko"]
}
