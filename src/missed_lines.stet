// A *missed* line is one that payroll.csv has and the board doesn't, since board.json was lost or
// is older. The board *catches up* with those as it starts.
import ./boards { Board }
import ./crews { CrewNumber }
import ./payroll { SentLine }

// A lost board may have used a number again, so a cancelling line has to match the crew too.
data CallKey { line: Size, crew: CrewNumber }

// The lines come in the order of their numbers.
pub fn catch_up(edit board: Board, lines: [SentLine]) {
  claim knows_of(board, lines)
  claim if lines.is_empty() { identical(board, old board) }

  // A call that was cancelled sends nobody home, and isn't remembered.
  claim before Board.note_missed_call(_, line, crew, _) { not is_cancelled(lines, line, crew) }

  cancellations = lines.filter_map(line => {
    some(:cancelled(crew, number)) = line.call else return none
    CallKey { line: number, crew }
  })

  cancelled = Set.of(cancellations)
  called_again = Set.of(lines.filter_map(line => standing_crew(line, cancelled)))
  undo_calls(edit board, cancellations, called_again)

  for at, line in lines {
    invariant every done in 0..at { knows_line(board, lines, lines[done]) }
    invariant none_stands(board, cancellations)

    board.skip_past_line(line.number)
    if standing_crew(line, cancelled) is not none and line.call is some(:made(crew, end)) {
      board.note_missed_call(line.number, crew, end)
    }
  }
}

// Returns none unless the line is a call that stands.
fn standing_crew(line: SentLine, cancelled: Set<CallKey>) -> CrewNumber? {
  some(:made(crew, _)) = line.call else return none
  if cancelled.has(CallKey { line: line.number, crew }) { none } else { crew }
}

// This comes before the missed calls are added, which could push these out of the list.
fn undo_calls(edit board: Board, cancellations: [CallKey], called_again: Set<CrewNumber>) {
  claim none_stands(board, cancellations)
  claim if cancellations.is_empty() { identical(board, old board) }

  returning = cancellations.filter_map(call => {
    if called_again.has(call.crew) {
      none
    } else {
      board.history.find_standing(call.line, call.crew)
    }
  })

  for at, call in cancellations {
    invariant none_stands(board, cancellations[..at])

    board.note_cancellation(call.line, call.crew)
  }

  // A crew's last cancelling line says where it was left waiting.
  for at in reverse returning { board.put_back(at) }
}

spec fn none_stands(board: Board, calls: [CallKey]) -> Bool {
  every call in calls { not board.history.lists_standing(call.line, call.crew) }
}

pub spec fn knows_of(board: Board, lines: [SentLine]) -> Bool {
  every line in lines { knows_line(board, lines, line) }
}

spec fn knows_line(board: Board, lines: [SentLine], line: SentLine) -> Bool {
  line.number <= board.line_count and match line.call {
    some(:made(crew, end)) => {
      is_cancelled(lines, line.number, crew) or boards.knows_of_end(board, crew, end)
    }
    some(:cancelled(crew, number)) => not board.history.lists_standing(number, crew)
    none => true
  }
}

spec fn is_cancelled(lines: [SentLine], number: Size, crew: CrewNumber) -> Bool {
  any line in lines { line.call == some(:cancelled(crew, number)) }
}
