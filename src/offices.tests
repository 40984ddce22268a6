import system { FakeDisk }

with Fs, Disk, FileInfo, FileControl = FakeDisk.new()

fn Office.add(edit self, name: Str) { _ = @change(board => board.add_station(name)) }

fn saved_names() -> List<Text> {
  load("office").stations.by_id.values.map(station => station.name)
}

test "a change is still there after a power cut" {
  var office = Office.open("office")
  office.add("Elko")
  Disk.restart(each(0..10))
  expect saved_names() == ["Elko"]
}

test "a change that can't be saved isn't made" {
  var office = Office.open("office")
  office.add("Elko")
  Fs.free_bytes = 0
  expect office.add("Ogden") fails io.Error { reason: :full, .. }
  expect office.board.stations.by_id.size() == 1 and saved_names() == ["Elko"]
}

test "whichever step of a save fails, the file ends up agreeing with the clerk's screen" {
  var office = Office.open("office"), is_added = true
  Fs.failing_changes = [each(0..8)]
  office.add("Elko") catch _ { is_added = false }
  Disk.restart(each(0..10))
  expect saved_names() == if is_added { ["Elko"] } else { [] }
}

test "only one board can be open on a folder" {
  first = Office.open("office")
  expect Office.open("office") fails OpenError.in_use
  _ = take first
  _ = Office.open("office")
}

test "a damaged file is refused, and left alone" {
  io.make_folders("office")
  contents = each("", "shopping list", "\{}")
  io.save("office/board.json", contents)
  expect Office.open("office") fails OpenError.damaged(_)
  expect io.read_text("office/board.json") == contents
}
