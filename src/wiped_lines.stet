// Which of the lines that were sent have since gone from payroll.csv.
import ./boards { Board }

// `in_file` has the numbers of the file's lines. A line that's below all of them has probably gone
// with an earlier file.
pub fn missing_from(board: Board, in_file: [Size]) -> List<Size> {
  claim every number: Size {
    result.has(number)
      == (was_sent(board, number)
        and not in_file.has(number)
        and any other in in_file { other < number })
  }

  lowest = in_file.min() else return []
  var missing = Set<Size>()
  for call in board.history.recent {
    if call.source is :made(line) and line.number > lowest { _ = missing.add(line.number) }
  }

  for line in board.unsent { _ = missing.swap_remove(line.number) }
  for number in in_file { _ = missing.swap_remove(number) }
  missing.keys()
}

spec fn was_sent(board: Board, number: Size) -> Bool {
  board.unsent.all(line => line.number != number) and any at in 0..board.history.recent.size {
    board.history.recent[at].source is :made(line) and line.number == number
  }
}
