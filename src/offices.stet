// The board as it's kept in a folder. A change counts only once it's on the disk.
//
// A call is saved in board.json together with its pay line. The line then goes to payroll.csv, and
// only after that is it dropped from the board. So a crash at any point neither loses nor repeats
// it.
import io
import json
import ./boards { Board }
import ./histories { PayLine }
import ./locked_folders { LockedFolder }
import ./missed_lines { knows_of }
import ./payroll
import ./plain_files
import ./wiped_lines

pub type Office {
  folder: LockedFolder,
  pub readonly board: Board,
  // Why payroll.csv couldn't be checked for missed calls, when the office was opened.
  pub readonly unchecked: Text? = none,
  // False if the file may differ from `board`, or may not survive a power cut.
  is_saved: Bool = false,
  // What the last `save_and_send` couldn't do.
  pub readonly trouble: Text? = none,
  // The numbers of the wiped lines, as of when payroll.csv was last read for them.
  pub readonly wiped_numbers: List<Size> = [],
}

pub type OpenError = in_use | damaged(LogLine) | unknown_lines(LogLine)

OpenError is Shown {
  fn text(self) -> LogLine {
    match self {
      :in_use => "another board is already open on that folder"
      :damaged(reason) => "board.json is damaged: {reason}"
      :unknown_lines(reason) => "board.json is gone, and payroll.csv can't be read: {reason}"
    }
  }
}

// A folder that doesn't have a board yet starts with an empty one.
pub fn Office.open(path: Path) -> Office {
  claim if succeeds and result.unchecked is none {
    any payroll.read_after(_, _) returned lines {
      knows_of(result.board, lines) and (lines.is_empty() or result.board.was_behind)
    }
  }

  // Only a line in payroll.csv can make the board differ from the one that was saved.
  claim if succeeds and not (any payroll.read_after(_, _) returned lines { not lines.is_empty() }) {
    any load(_) returned loaded { identical(result.board, loaded) }
  }

  folder = LockedFolder.open(path) catch io.Error { reason: :busy, .. } { fail OpenError.in_use }
  var board = load(path)

  // There are some only if board.json was lost, or replaced by an older copy. Without them, the
  // board would use their numbers again, and could pay their crews again.
  lines = payroll.read_after("{path}/payroll.csv", board.line_count) catch e {
    names = io.list_names(path)
    if names.has("payroll.csv") and not names.has("board.json") {
      fail OpenError.unknown_lines("{e}")
    }

    // Nothing shows that the board is behind, and payroll's file mustn't hold up the trains.
    return Office { folder, board, unchecked: "{e}" }
  }

  missed_lines.catch_up(edit board, lines)
  if not lines.is_empty() { board.was_behind = true }
  var office = Office { folder, board }
  office.find_wiped_lines()
  office
}

fn load(folder: Path) -> Board {
  bytes = plain_files.read("{folder}/board.json") catch io.Error { reason: :missing, .. } {
    return Board.new()
  }

  Board.from_json(bytes) catch e {
    fail OpenError.damaged(match e {
      json.Error(problem) => "{problem}"
      boards.Refusal(refusal) => "it has an entry that the board refuses ({refusal})"
      boards.SharedNumber(shared) => {
        "unsent line {shared.number} is above line_count, or is there twice"
      }
      boards.ImpossibleCalls(_) => "its calls are too many, out of order, or above line_count"
    })
  }
}

fn save(folder: LockedFolder, board: Board) {
  claim if succeeds {
    any io.save(_, contents, is_durable) returned _ {
      contents == board.to_json().bytes and is_durable
    }
  }

  io.save("{folder.path()}/board.json", board.to_json())
}

// If `make` or the save fails, the board stays as it was.
pub fn Office.change<R: Owned, E>(edit self, make: fn(edit Board) -> R fails E) -> R {
  claim if succeeds {
    any save(_, saved) returned _ { is_same_but_unsent(saved, @board) }
      and every save(_, saved) returned _ { is_same_but_unsent(saved, @board) }
  }

  claim if fails { is_same_but_unsent(old @board, @board) }

  var changed = copy @board
  outcome = make(edit changed)
  save(@folder, changed) catch e {
    // A save that failed may still have replaced the file, so put the old board back.
    @is_saved = false
    @save_and_send()
    fail e
  }

  (@board, @is_saved) = (changed, true)
  @save_and_send()
  outcome
}

spec fn is_same_but_unsent(board: Board, other: Board) -> Bool {
  identical(board.stations, other.stations)
    and identical(board.crews, other.crews)
    and identical(board.waiting, other.waiting)
    and identical(board.history, other.history)
    and board.terms == other.terms
    and board.line_count == other.line_count
    and board.was_behind == other.was_behind
}

// Does whatever a failure or a crash has left undone, or else says why not in `trouble`.
pub fn Office.save_and_send(edit self) {
  claim is_same_but_unsent(old @board, @board)

  // A line is let go only once it has been sent, and the clerk is warned of any that's left.
  claim every line in old @board.unsent {
    @board.unsent.has(line) or any payroll.send(_, lines) returned _ { lines.has(line) }
  }

  claim if @trouble is none { @is_saved and @board.unsent.is_empty() }

  @trouble = none
  @ensure_saved() catch e {
    @trouble = "The board can't be saved: {e}"
    return
  }

  if @board.unsent.is_empty() { return }
  @send_pay_lines() catch e {
    @trouble = "Pay lines are kept, but still have to be sent: {e}"
  }

  @find_wiped_lines()
}

// If the file can't be read, nothing shows that a line is back, so the last finding stays.
fn Office.find_wiped_lines(edit self) {
  in_file = payroll.read_numbers("{@folder.path()}/payroll.csv") catch _ { return }
  @wiped_numbers = wiped_lines.numbers_wiped(@board, in_file)
}

fn Office.send_pay_lines(edit self) {
  proved require @is_saved

  @send(@board.unsent) catch payroll.Unfit(unfit) {
    // If the board kept these too, they'd be repeated in the next file.
    if not unfit.present.is_empty() { @send(unfit.present) }
    fail unfit
  }
}

fn Office.send(edit self, lines: [PayLine]) {
  // Otherwise a power cut could bring back a crew that has been paid.
  proved require @is_saved

  payroll.send("{@folder.path()}/payroll.csv", lines)
  @board.mark_sent(lines)
  @is_saved = false
  @ensure_saved()
}

fn Office.ensure_saved(edit self) {
  claim if @is_saved {
    old @is_saved or any save(_, saved) returned _ { identical(saved, @board) }
  }

  if not @is_saved { save(@folder, @board) }
  @is_saved = true
}
