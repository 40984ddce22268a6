// The changes that a board makes as it catches up with payroll.csv. missed_lines.stet chooses them.
part of boards

// Leaves out line numbers that payroll has, but that this board doesn't remember giving out.
pub fn Board.skip_past_line(edit self, number: Size) {
  claim @line_count == max(old @line_count, number)
  claim identical(self, Board { ..old self, line_count: @line_count })

  @line_count = max(@line_count, number)
}

// Takes in a call that payroll has a line for, but that this board doesn't remember.
pub fn Board.note_missed_call(edit self, line: Size, number: CrewNumber, end: StayEnd) {
  claim @terms == old @terms and @line_count == old @line_count and @unsent == old @unsent
  claim @was_behind == old @was_behind
  claim knows_of_end(self, number, end) and lists_no_more(old self, self)
  claim if end is :undated(_) {
    every other: CrewNumber, arrived: Minute {
      @history.bars(other, arrived) == (old @history).bars(other, arrived)
    }
  }

  // Only the stay that the call ended leaves the board.
  claim every id: Id<Crew> {
    if (old @crews).get(id) is some(crew) and crew.number == number and was_ended(crew, end) {
      not @crews.has(id)
    } else {
      @crews.get(id) == (old @crews).get(id)
        and @waiting.owner_of(id) == (old @waiting).owner_of(id)
    }
  }

  if @crews.find(number) is some(id) and @crews.at(id).is_ended_by(end) { @strike(id) }
  called = if end is :dated(minute) { some(minute) } else { none }
  @history.add(PastCall { source: :missed(MissedCall { number: line, crew: number, called }) })
}

// Takes in a cancelling line that payroll has, but that this board doesn't remember.
pub fn Board.note_cancellation(edit self, line: Size, number: CrewNumber) {
  claim not @history.lists_standing(line, number) and lists_no_more(old self, self)
  claim identical(self, Board { ..old self, history: @history })

  // A missed call is there twice if payroll.csv had two forms of its line.
  while @history.find_standing(line, number) is some(at) { @history.cancel(at) }
}

// Then the crew of the call at this position waits again, if the call is listed and the crew can.
pub fn Board.put_back(edit self, at: Size) {
  claim keeps_pay(old self, self)
  claim if (old @history).recent.get(at)
        is some(PastCall { source: :made(line), is_taken_back: true, .. })
      and can_return(old self, at, line) {
    @crews.find(line.crew.number) is some(id) and has_returned(old self, self, id, at)
  } else {
    identical(self, old self)
  }

  some(PastCall { source: :made(line), is_taken_back: true, .. }) =
    copy @history.recent.get(at) else return
  station = @station_to_return_to(at) catch _ { return }
  proof histories.stay_is_free(@history, at, line)
  _ = @enter(station, line.crew)
}

// The claim's own wording, which doesn't use `is_ended_by`.
spec fn was_ended(crew: Crew, end: StayEnd) -> Bool {
  match end {
    :dated(called) => crew.arrived <= called
    :undated(some(name)) => crew.has_name(name)
    :undated(none) => false
  }
}

pub spec fn knows_of_end(board: Board, number: CrewNumber, end: StayEnd) -> Bool {
  match end {
    :dated(called) => remembers_call(board.history, number, called)
    :undated(some(name)) => not has_crew(board, number, name)
    :undated(none) => true
  }
}

spec fn has_crew(board: Board, number: CrewNumber, name: Str) -> Bool {
  any id: Id<Crew> {
    board.crews.get(id) is some(crew) and crew.number == number and crew.has_name(name)
  }
}

spec fn remembers_call(history: History, number: CrewNumber, called: Minute) -> Bool {
  every arrived: Minute {
    if arrived < called { history.bars(number, arrived) }
  }
}

spec fn lists_no_more(before: Board, after: Board) -> Bool {
  every line: Size, number: CrewNumber {
    if after.history.lists_standing(line, number) { before.history.lists_standing(line, number) }
  }
}
