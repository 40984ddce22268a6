// A board as it's written in board.json.
part of boards

data SavedStation { name: Name, crews: List<Crew> }

data Saved {
  terms: Terms,
  terminals: List<SavedStation>,
  // This leaves out what's in `calls`.
  last_called: Map<CrewNumber, Minute>,
  line_count: Size,
  unsent: List<PayLine>,
  was_behind: Bool = false,
  calls: List<PastCall> = [],
}

Saved is Json {
  is_saved = true
  omits_defaults = true
}

// An unsent line has a number that another has, or that a later call would get.
pub type SharedNumber { pub number: Size }

// There are too many calls, or one has a number that another has or a later line would get, or pays
// for time that an earlier one did.
pub type ImpossibleCalls {}

pub fn Board.to_json(self) -> Text {
  claim json.spells(result, @to_saved())

  json.encode(@to_saved())
}

pub fn Board.from_json(bytes: [u8]) -> Board {
  claim every saved: Saved {
    if succeeds and json.spells(bytes, saved) {
      has_same_pay(result, saved) and has_same_terminals(result, saved.terminals)
    }
  }

  Board.from_saved(json.decode_saved<Saved>(bytes))
}

fn Board.to_saved(self) -> Saved {
  claim has_same_pay(self, result) and has_same_terminals(self, result.terminals)

  terminals = @stations.by_id.ids().map(station => @saved_station(station))
  Saved {
    terms: @terms,
    terminals,
    last_called: @history.older,
    line_count: @line_count,
    unsent: @unsent,
    was_behind: @was_behind,
    calls: @history.recent.into_list(),
  }
}

fn Board.saved_station(self, station: Id<Station>) -> SavedStation {
  require @stations.has(station)

  claim result.name == @stations.at(station).name
  claim every id: Id<Crew> {
    if @waiting.owner_of(id) == station { result.crews.has(@crews.at(id)) }
  }

  claim every crew in result.crews { is_waiting_at(self, crew, result.name) }

  SavedStation { name: @stations.at(station).name, crews: @queue(station).map(id => @crews.at(id)) }
}

// A file may have been edited by hand, so its terminals and crews are entered again, and can be
// refused.
fn Board.from_saved(saved: Saved) -> Board {
  claim if succeeds {
    has_same_pay(result, saved) and has_same_terminals(result, saved.terminals)
  }

  Saved { terms, terminals, last_called, line_count, unsent, was_behind, calls } = saved
  check_numbers(unsent, line_count)
  history = History.of(last_called, calls) else fail ImpossibleCalls {}
  if history.lists_above(line_count) { fail ImpossibleCalls {} }

  var board = Board { terms, history, line_count, unsent, was_behind }
  for at, terminal in terminals {
    invariant has_same_pay(board, saved) and has_same_terminals(board, terminals[..at])

    board.restore(terminal)
  }

  board
}

fn check_numbers(unsent: [PayLine], line_count: Size) {
  claim succeeds == have_own_numbers(unsent, line_count)

  var seen = Set<Size>()
  for at, line in unsent {
    invariant have_own_numbers(unsent[..at], line_count)
    invariant every number: Size {
      seen.has(number) == any i in 0..at { unsent[i].number == number }
    }

    if line.number > line_count or not seen.add(line.number) {
      fail SharedNumber { number: line.number }
    }
  }
}

fn Board.restore(edit self, terminal: SavedStation) {
  claim keeps_pay(old self, self)
  claim if succeeds {
    gains_terminal(old self, self, terminal.name, terminal.crews)
  }

  station = @enter_station(terminal.name)
  for at, crew in terminal.crews {
    invariant keeps_pay(old self, self) and @stations.get(station)?.name == terminal.name
    invariant gains_terminal(old self, self, terminal.name, terminal.crews[..at])

    // The limits on a typed time don't bind a saved crew, which may have waited over 30 days, or
    // have arrived while the clock was ahead. So it's entered as of its own arrival.
    _ = @arrive(station, crew, now: crew.arrived)
  }
}

// A board that's saved and loaded has lost nothing, and gained nothing.
pub proof fn loads_as_it_was_saved(board: Board, crew: Crew, name: Name) {
  claim if Board.from_saved(board.to_saved()) returns loaded {
    keeps_pay(board, loaded)
      and has_terminal(loaded, name) == has_terminal(board, name)
      and is_waiting_at(loaded, crew, name) == is_waiting_at(board, crew, name)
  }
}

// Ids aren't saved, so these know a terminal by its name.
spec fn has_terminal(board: Board, name: Name) -> Bool {
  any id: Id<Station> { board.stations.get(id)?.name == name }
}

spec fn is_waiting_at(board: Board, crew: Crew, name: Name) -> Bool {
  board.crews.find(crew.number) is some(id)
    and board.crews.get(id) == crew
    and board.waiting.owner_of(id) is some(station)
    and board.stations.get(station)?.name == name
}

spec fn gains_terminal(before: Board, after: Board, added: Name, crews: [Crew]) -> Bool {
  every name: Name {
    has_terminal(after, name) == (has_terminal(before, name) or name == added)
      and every crew: Crew {
        is_waiting_at(after, crew, name)
          == (is_waiting_at(before, crew, name) or (name == added and crews.has(crew)))
      }
  }
}

spec fn has_same_terminals(board: Board, terminals: [SavedStation]) -> Bool {
  every name: Name {
    has_terminal(board, name) == terminals.any(terminal => terminal.name == name)
      and every crew: Crew {
        is_waiting_at(board, crew, name)
          == terminals.any(terminal => terminal.name == name and terminal.crews.has(crew))
      }
  }
}

spec fn has_same_pay(board: Board, saved: Saved) -> Bool {
  board.terms == saved.terms
    and board.history.older == saved.last_called
    and board.history.recent.items() == saved.calls
    and board.line_count == saved.line_count
    and board.unsent == saved.unsent
    and board.was_behind == saved.was_behind
}
