// A board.json that an earlier version wrote. It has a call that's taken back and renamed, detached
// calls and a missed one.
import io
import system { FakeDisk }
import ./desks { Desk, lost_board_warning, restart }
import ./office_files { board_file, payroll_file }

with Fs, Disk, FileInfo, FileControl = FakeDisk.new()

const kept_board: [u8] = embed "kept_board.json"

test "the same shift still writes the kept board, byte for byte" {
  var desk = Desk.with_ogden()
  _ = desk.press("><\r!=Carlin\r>>>x!=Carlin\r")
  io.append_lines(payroll_file, "9,8,Bo\n")
  desk = restart(desk)
  expect io.read(board_file) == kept_board

  desk = restart(desk)
  expect io.read(board_file) == kept_board and desk.press("").contains(lost_board_warning)
}

test "a start on the kept board leaves it as it is, and warns of a lost board" {
  io.make_folders("office")
  io.save(board_file, kept_board)
  var desk = restart(Desk.new())
  expect io.read(board_file) == kept_board and desk.press("").contains(lost_board_warning)
}
