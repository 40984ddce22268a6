import file_details
import system { FakeDisk }
import ./crews { Crew }
import ./office_files { board_file, paid_crews, payroll_file }
import ./spreadsheets { TimeForm }

with Fs, Disk, FileInfo, FileControl = FakeDisk.new()

fn Office.add(edit self, name: Str) { _ = @change(board => board.add_station(name)) }

fn saved_names() -> List<Text> {
  load("office").stations.by_id.values.map(station => station.name)
}

test "a change is still there after a power cut" {
  var office = Office.open("office")
  office.add("Elko")
  Disk.restart(each(0..10))
  expect saved_names() == ["Elko"]
}

test "a change that can't be saved isn't made" {
  var office = Office.open("office")
  office.add("Elko")
  Fs.free_bytes = 0
  expect office.add("Ogden") fails io.Error { reason: :full, .. }
  expect office.board.stations.by_id.size() == 1 and saved_names() == ["Elko"]
}

test "whichever step of a save fails, the file ends up agreeing with the clerk's screen" {
  var office = Office.open("office"), is_added = true
  Fs.failing_changes = [each(0..8)]
  office.add("Elko") catch _ { is_added = false }
  Disk.restart(each(0..10))
  expect saved_names() == if is_added { ["Elko"] } else { [] }
}

test "only one board can be open on a folder" {
  first = Office.open("office")
  expect Office.open("office") fails OpenError.in_use
  _ = take first
  _ = Office.open("office")
}

test "a damaged file is refused, and left alone" {
  io.make_folders("office")
  contents = each("", "shopping list", "\{}")
  io.save(board_file, contents)
  expect Office.open("office") fails OpenError.damaged(_)
  expect io.read_text(board_file) == contents
}

test "a file that can't be read isn't taken for an empty board" {
  var office = Office.open("office")
  office.add("Elko")
  _ = take office
  Fs.denied = ["office/board.json"]
  expect Office.open("office") fails io.Error { reason: :denied, .. }
}

test "a file that breaks the board's rules is refused" {
  var office = Office.open("office")
  for name in ["Elko", "Ogden"] { office.add(name) }
  _ = take office
  io.save(board_file, io.read_text(board_file).replace("Ogden", "ELKO"))
  expect Office.open("office") fails OpenError.damaged(_)
}

// Crews 1 and 2 are waiting at Elko.
fn office_with_crews() -> Office {
  var office = Office.open("office")
  office.change(board => {
    elko = board.add_station("Elko")
    for number in [1, 2] {
      _ = board.arrive(elko, Crew { number, name: "Ada", arrived: 0, rest: 600 }, 0)
    }
  })

  office
}

fn Office.call(edit self) {
  _ = @change(board => board.call(board.stations.by_id.id_at(0), 1000))
}

test "a pay line waits while the payroll file can't be written, even across a restart" {
  var office = office_with_crews()
  Fs.denied = ["office/payroll.csv"]
  office.call()
  expect office.board.station_of(1) is none and office.trouble is not none

  _ = take office
  Fs.denied = []
  var next = Office.open("office")
  next.save_and_send()
  expect next.trouble is none and paid_crews() == [1]
}

test "every line that had to wait is sent, whether or not the board is restarted" {
  var office = office_with_crews()
  Fs.denied = ["office/payroll.csv"]
  office.call()
  office.call()
  Fs.denied = []
  if each(false, true) {
    _ = take office
    office = Office.open("office")
  }

  office.save_and_send()
  expect paid_crews() == [1, 2] and load("office").unsent.is_empty()
}

test "payroll can take the file away, and gets only new lines in the next" {
  var office = office_with_crews()
  office.call()
  io.rename(payroll_file, "january.csv")
  _ = take office

  var next = Office.open("office")
  next.call()
  expect paid_crews() == [2]
}

test "wherever the power fails in a call, the crew is either waiting or paid once" {
  var office = office_with_crews(), is_called = true
  Disk.power_loss_after = each(0..30)
  office.call() catch _ { is_called = false }
  _ = take office
  Disk.restart(each(0..10))

  var next = Office.open("office")
  next.save_and_send()
  is_home = next.board.station_of(1) is none
  expect is_home or not is_called
  expect not next.board.was_behind  // No line reaches payroll before its call is on the disk.
  expect paid_crews() == if is_home { [1] } else { [] }
}

test "whichever write fails in a call, the crew is either waiting or paid once" {
  var office = office_with_crews(), is_called = true
  Fs.failing_changes = [each(0..30)]
  office.call() catch _ { is_called = false }
  Fs.failing_changes = []
  office.save_and_send()
  Disk.restart(each(0..10))

  expect (load("office").station_of(1) is none) == is_called
  expect paid_crews() == if is_called { [1] } else { [] }
}

test "wherever the power fails as waiting lines are sent, each is sent once" {
  var office = office_with_crews()
  Fs.denied = ["office/payroll.csv"]
  office.call()
  office.call()
  Fs.denied = []
  Disk.power_loss_after = each(0..20)
  office.save_and_send()
  _ = take office
  Disk.restart(each(0..10))

  var next = Office.open("office")
  next.save_and_send()
  expect paid_crews() == [1, 2]
}

test "a pipe in place of either file counts as a file that can't be read" {
  _ = office_with_crews()
  file_details.make_pipe(payroll_file, 0x1a4)
  expect Office.open("office").unchecked is not none

  io.remove(board_file)
  expect Office.open("office") fails OpenError.unknown_lines(_)

  file_details.make_pipe(board_file, 0x1a4)
  expect Office.open("office") fails io.Error { reason: :not_file, .. }
}

test "a line that's sent again isn't repeated in a file that payroll has saved with CR LF" {
  var office = office_with_crews()
  Fs.denied = ["office/payroll.csv"]
  office.call()
  backup = io.read(board_file)
  Fs.denied = []
  office.save_and_send()
  _ = take office
  io.save(board_file, backup)
  io.save(payroll_file, io.read_text(payroll_file).replace("\n", "\r\n"))

  var next = Office.open("office")
  next.save_and_send()
  expect paid_crews() == [1]
}

test "a line that's sent again isn't repeated once payroll has reformatted its times" {
  var office = office_with_crews()
  Fs.denied = ["office/payroll.csv"]
  office.call()
  backup = io.read(board_file)
  Fs.denied = []
  office.save_and_send()
  _ = take office
  io.save(board_file, backup)
  io.save(payroll_file, TimeForm.american.apply(io.read_text(payroll_file)))

  var next = Office.open("office")
  next.save_and_send()
  expect paid_crews() == [1]
}

test "a board whose folder was replaced doesn't save over the board that's open there now" {
  var first = office_with_crews()
  io.rename("office", "old")
  io.make_folders("office")
  io.copy_file("old/board.json", "office/board.json")

  var second = Office.open("office")
  second.add("Ogden")
  first.add("Sparks") catch _ {}
  expect saved_names() == ["Elko", "Ogden"]
}

test "a board writes nothing in a folder that isn't the one that it locked" {
  var first = office_with_crews()
  if each(false, true) {
    Fs.denied = ["office/payroll.csv"]
    first.call()  // So it has a line to send.
    Fs.denied = []
  }

  saved = io.read(board_file)
  if each(false, true) { io.rename("office", "old") } else { io.remove_tree("office") }
  io.make_folders("office")
  if each(false, true) { io.save(board_file, saved) }

  files = copy Fs.files
  first.save_and_send()
  expect first.call() fails io.Error { reason: :changed, .. }
  expect Fs.files == files and first.trouble is not none
}

test "a board carries on once its own folder is put back" {
  var office = office_with_crews()
  io.rename("office", "old")
  expect office.call() fails io.Error { .. }
  io.rename("old", "office")
  office.call()
  expect paid_crews() == [1] and office.trouble is none
}
