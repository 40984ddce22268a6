// A *wiped* line is one that was sent, and has since gone from payroll.csv. The clerk is told that
// it's "missing", but the code avoids that word, since a *missed* line is just the opposite.
import ./boards { Board }

// `in_file` has the numbers of the file's lines. A line that's below all of them has probably gone
// with an earlier file.
pub fn numbers_wiped(board: Board, in_file: [Size]) -> List<Size> {
  claim every number: Size {
    result.has(number)
      == (was_sent(board, number)
        and not in_file.has(number)
        and any other in in_file { other < number })
  }

  lowest = in_file.min() else return []
  (found, unsent) = (Set.of(in_file), Set.of(board.unsent.map(line => line.number)))
  board.history.recent.filter_map(call => {
    :made(line) = call.source else return none
    is_wiped = line.number > lowest and not found.has(line.number) and not unsent.has(line.number)
    if is_wiped { line.number } else { none }
  })
}

spec fn was_sent(board: Board, number: Size) -> Bool {
  board.unsent.all(line => line.number != number) and any at in 0..board.history.recent.size {
    board.history.recent[at].source is :made(line) and line.number == number
  }
}
