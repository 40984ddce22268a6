// What the board and the search show in windows of different widths.
import system { FakeDisk }
import ./desks { Desk }

with Fs, Disk, FileInfo, FileControl = FakeDisk.new()

fn has_row(screen: Str, start: Str, end: Str) -> Bool {
  screen.lines().any(row => row.starts_with(start) and row.ends_with(end))
}

test "names show at 50 columns, and a long one leaves a heading its count" {
  var desk = Desk.at_elko()
  _ = desk.press("nNorth Platte Bailey Yard East\ra104200\rChristopher Vasquez\r")
  desk.session.resize((50, 24))
  screen = desk.press("")
  expect has_row(screen, "> Pat Huxley 1 ", " rested 24:59 539")
  expect has_row(screen, "Christopher", " 104200 10:00 0:00 0")

  desk.session.resize((each(50, 80), 24))
  expect has_row(desk.press(""), "Elko", " (3 waiting)")
  expect has_row(desk.press(""), "North Platte", " (1 waiting)")
}
