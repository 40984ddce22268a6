// Renaming a terminal, from the clerk's keys to payroll's file.
import csv
import io
import system { FakeDisk }
import extra/term_ui as ui
import ./desks { Desk, down, escape, restart, restart_behind, right }
import ./office_files { board_file, pay_lines, payroll_file }

with Fs, Disk, FileInfo, FileControl = FakeDisk.new()

const pat_times = "2027-01-06T07:01:00Z,2027-01-07T08:00:00Z"

const crew_rows = """
  > Pat Huxley 1 2027-01-06 07:01 rested 24:59 539
  Cy Young 2 2027-01-06 07:02 rested 24:58 538
  Ada King 3 2027-01-06 07:03 rested 24:57 537
  """

test "the help has =, whose box gives the present name and an empty field" {
  var desk = Desk.with_ogden()
  expect desk.press("").contains("n terminal q quit\n= rename")
  expect desk.press("nSparks{escape}=").contains("Rename a terminal")
  expect desk.dialog_rows() == ["Present name Elko", "New name", "", "Enter rename Esc cancel"]
}

test "a renamed terminal moves to its place with its crews, and later calls have its new name" {
  var desk = Desk.with_ogden()
  screen = desk.press("{down}{down}=Wells\r")
  expect screen.contains("Renamed Elko to Wells.") and not screen.contains("Rename a terminal")
  expect screen.contains("Ogden (0 waiting)\nWells (3 waiting)\n{crew_rows}\n")
  expect ui.highlighted_text(desk.frame()).contains("Wells (3 waiting)")
  expect not io.exists(payroll_file)

  _ = desk.press(">")
  expect pay_lines() == ["1,1,Pat Huxley,Wells,{pat_times},1499,960,539,"]
}

test "an earlier line keeps the old name, even if it hadn't been sent" {
  var desk = Desk.with_ogden()
  if each(false, true) { Fs.denied = ["office/payroll.csv"] }
  _ = desk.press(">")
  Fs.denied = []
  _ = desk.press("=Elko, East\r>")

  [first, second] = pay_lines() else panic("there are two lines")
  expect first == "1,1,Pat Huxley,Elko,{pat_times},1499,960,539,"
  expect csv.rows(second, ',') is [["2", "2", "Cy Young", "Elko, East", _, _, _, _, "538", ""]]
}

test "a new name can't be another terminal's or blank, and Esc cancels" {
  var desk = Desk.with_ogden()
  (start, files) = (desk.press("={escape}"), copy Fs.files)
  for (typed, reason) in [
    (" ogden ", "That terminal is already on the board."),
    ("   ", "Type the terminal's name."),
    ("", "Type the terminal's name."),
  ] {
    screen = desk.press("={typed}\r")
    expect screen.contains(reason) and screen.contains("Rename a terminal")
    expect desk.press(escape) == start
  }

  expect desk.press("=Wells{escape}") == start and Fs.files == files
}

test "a terminal's own name is accepted, in any capitals" {
  var desk = Desk.with_ogden()
  screen = desk.press("=ELKO\r")
  expect screen.contains("ELKO (3 waiting)\n{crew_rows}\nOgden (0 waiting)")

  files = copy Fs.files
  expect desk.press("=ELKO\r") == screen.replace("Renamed Elko to", "Renamed ELKO to")
  expect Fs.files == files
}

test "a rename survives a kill, and the search and refusals give the new name" {
  var desk = Desk.with_ogden()
  _ = desk.press("=  Carlin \r")
  desk = restart(desk)
  expect desk.app.notice is none and desk.press("").contains("\nCarlin (3 waiting)\n")
  expect desk.press("/hux").contains("Carlin > Pat Huxley 1 rested 24:59 539")
  expect desk.press("{escape}{right}a1\rPat Huxley\r").contains("already waiting at Carlin.")
}

test "the old name is free for another terminal" {
  var desk = Desk.with_ogden()
  expect desk.press("=Carlin\rnElko\r")
    .contains("Carlin (3 waiting)\n{crew_rows}\nElko (0 waiting)\nOgden (0 waiting)")
  expect desk.press(">").contains("No crew is waiting at Elko.") and not io.exists(payroll_file)
}

test "a rename is refused while the board can't be saved" {
  var desk = Desk.with_ogden()
  io.rename("office", "away")
  screen = desk.press("=Carlin\r")
  expect screen.contains("Not done, since the board can't be saved")
  expect screen.contains("Rename a terminal") and desk.press(escape).contains("Elko (3 waiting)")

  io.rename("away", "office")
  expect desk.press("=Carlin\r").contains("Carlin (3 waiting)")
}

test "= does nothing on a board with no terminals" {
  var desk = Desk.new()
  start = desk.press("")
  expect desk.press("=") == start and not start.contains("rename")
  _ = desk.press("q")
  expect desk.session.has_quit()
}

test "a call from before a rename is taken back to the same terminal, with the old name for payroll" {
  var desk = Desk.with_ogden()
  _ = desk.press(">=Carlin\r{each("", "nElko\r", "{right}=Elko\r")}")
  if each(false, true) { desk = restart(desk) }
  expect desk.press("<").contains("1 Pat Huxley 1 Elko 2027-01-07 08:00 539")
  _ = desk.press("\r")
  expect desk.dialog_rows()[..2]
    == ["Take back the call of Pat Huxley (1) from Elko?", "That terminal was renamed Carlin."]

  screen = desk.press("!")
  expect screen.contains("Carlin (3 waiting)\n{crew_rows}\n")
  expect screen.contains("Pat Huxley (1) is waiting at Carlin.")
  _ = desk.press(">")
  expect pay_lines() == [
    "1,1,Pat Huxley,Elko,{pat_times},1499,960,539,",
    "2,1,Pat Huxley,Elko,{pat_times},-1499,960,-539,cancels 1",
    "3,1,Pat Huxley,Carlin,{pat_times},1499,960,539,",
  ]
}

test "a renamed terminal that was removed is known by its last name, which a new one can take" {
  var desk = Desk.with_ogden()
  expect desk.press(">>>=Carlin\rx!nElko\r<\r!").contains("was removed. Add Carlin with n first.")
  _ = desk.press("{escape}{escape}nCARLIN\r=Wells\r")
  expect desk.press("<\r!").contains("Ada King (3) is waiting at Wells.")
}

test "an older board puts a crew back at its terminal, under the name that the copy has" {
  (before_copy, after_copy, name) =
    each((">", "=Carlin\rnElko\r<\r!", "Elko"), (">=Carlin\rnElko\r", "<\r!", "Carlin"))
  var desk = Desk.with_ogden()
  _ = desk.press(before_copy)
  backup = io.read(board_file)
  _ = desk.press(after_copy)

  desk = restart_behind(desk, backup)
  expect desk.press("").contains("{name} (3 waiting)\n{crew_rows}\n")
}

test "a rename doesn't take over a removed terminal's calls, but a terminal that's added does" {
  var desk = Desk.with_ogden()
  expect desk.press(">>>x!=Elko\r<\r!").contains("That terminal was removed.")

  desk = restart(desk)
  expect desk.press("=Ogden\r<\r").contains("the call of Ada King")
  screen = desk.press("!")
  expect screen.contains("That terminal was removed.") and not screen.contains("renamed")

  expect desk.press("{escape}{escape}nelko\r<\r!")
    .contains("elko (1 waiting)\n> Ada King 3 2027-01-06 07:03 rested 24:57 537\nOgden (0 waiting)")
  expect csv.rows(pay_lines()[3], ',')
    is [["4", "3", "Ada King", "Elko", _, _, _, _, "-537", "cancels 3"]]
}

test "a rename doesn't take over the calls of a terminal that an earlier version removed" {
  board = [
    `{"terms":{"usual_rest":600,"threshold":960},"terminals":[{"name":"Ogden","crews":[]}],`,
    `"last_called":[],"line_count":1,"unsent":[],"calls":[{"source":{"made":{"number":1,`,
    `"crew":{"number":3,"name":"Ada King","arrived":29986983,"rest":600},`,
    `"station":"Elko","called":29988480,"threshold":960,"pay":537}},"is_taken_back":false}]}`,
  ].join("")
  io.make_folders("office")
  io.save(board_file, board)

  var desk = Desk.new()
  expect desk.press("=Elko\r<\r!").contains("That terminal was removed.")
  expect desk.press("{escape}{escape}=Ogden\rnElko\r<\r!").contains("is waiting at Elko.")
}

test "a terminal that's added takes over the calls of two removed ones that had its name last" {
  var desk = Desk.with_ogden()
  _ = desk.press(">>>x!a4\rBo Diaz\t2027-01-06 15:20\r>=Elko\r")
  expect desk.press("nElko\r").contains("That terminal is already on the board.")
  expect desk.press("{escape}x!nELKO\r<\r").contains("That terminal was renamed Elko.")
  expect desk.press("!<king\r!").contains("ELKO (2 waiting)") and desk.waiting() == [3, 4]
  expect csv.rows(pay_lines()[4..].join("\n"), ',') is [
    ["5", "4", "Bo Diaz", "Ogden", _, _, _, _, "-40", "cancels 4"],
    ["6", "3", "Ada King", "Elko", _, _, _, _, "-537", "cancels 3"],
  ]
}
