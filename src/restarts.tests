// What the clerk finds at the next start, once people have edited the board's files.
import io
import system { FakeDisk }
import ./desks { Desk }

with Fs, Disk, FileInfo, FileControl = FakeDisk.new()

const board_file: Path = "office/board.json"
const payroll_file: Path = "office/payroll.csv"
const loss_warning = "board.json was lost or older"

// Quits, lets `meanwhile` change the files, and starts again.
fn restart<E>(take desk: Desk, meanwhile: fn() fails E) -> Desk {
  _ = take desk
  meanwhile()
  var next = Desk.new()
  next.app.office.catch_up()
  next
}

fn last_row() -> Text {
  io.read_text(payroll_file).lines().last() else panic("it has a header")
}

test "a crew whose line has reformatted times isn't paid again by an older board" {
  var desk = Desk.at_elko()
  backup = io.read(board_file)
  expect desk.press(">").contains("Called Pat Huxley (1) home from Elko. Pay: 539 minutes.")
  desk = restart(desk, () => {
    file = io.read_text(payroll_file)
      .replace("2027-01-06T07:01:00Z", "1/6/2027 07:01")
      .replace("2027-01-07T08:00:00Z", "1/7/2027 08:00")
    io.save(payroll_file, file)
    io.save(board_file, backup)
  })

  expect desk.press("").contains(loss_warning) and desk.waiting() == [2, 3]
  _ = desk.press(">")
  expect last_row().starts_with("2,2,Cy Young,")
}
