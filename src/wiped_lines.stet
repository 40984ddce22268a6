// Which of the lines that were sent have since gone from payroll.csv.
import ./boards { Board }

// `in_file` has the numbers of the file's lines. A line that's below all of them has probably gone
// with an earlier file.
pub fn missing_from(board: Board, in_file: [Size]) -> List<Size> {
  claim every number: Size {
    result.has(number)
      == (was_sent(board, number)
        and not in_file.has(number)
        and any other in in_file { other < number })
  }

  lowest = in_file.min() else return []
  (found, unsent) = (Set.of(in_file), Set.of(board.unsent.map(line => line.number)))
  board.history.recent.filter_map(call => {
    :made(line) = call.source else return none
    is_missing = line.number > lowest and not found.has(line.number) and not unsent.has(line.number)
    if is_missing { line.number } else { none }
  })
}

spec fn was_sent(board: Board, number: Size) -> Bool {
  board.unsent.all(line => line.number != number) and any at in 0..board.history.recent.size {
    board.history.recent[at].source is :made(line) and line.number == number
  }
}
