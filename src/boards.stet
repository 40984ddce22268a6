// The away terminals, and the crews that are waiting at each. This module knows nothing about the
// screen, the disk or the clock.
part board_recoveries, saved_boards

import idmap { Groups, Id, NamedIdMap }
import json { Json }
import unicode
import ./crews { Crew, CrewNumber, Name, StayEnd }
import ./histories { Destination, History, MissedCall, PastCall, PayLine }
import ./minutes { Minute, Minutes }
import ./stations { Station }

// `usual_rest` is only what's offered for a new arrival, since each crew has its own.
pub data Terms { usual_rest: Minutes = 10 * 60, threshold: Minutes = 16 * 60 }

// An arrival that's typed further back than this, which is 30 days, is taken for a slip.
pub const max_minutes_back = 30 * 24 * 60

pub type Refusal =
  | terminal_exists
  | terminal_has_crews
  | already_away(Id<Station>)
  | arrives_in_future
  | arrives_too_long_ago
  | before_last_call(Minute)
  | no_line_number
  | already_taken_back
  | called_again
  | terminal_gone(Name)
  | no_number_to_cancel

pub type Board {
  pub readonly stations: NamedIdMap<Text, Station> = NamedIdMap.new(),
  pub readonly crews: NamedIdMap<CrewNumber, Crew> = NamedIdMap.new(),
  pub readonly waiting: Groups<Station, Crew> = Groups.new(),
  pub terms: Terms = Terms {},
  pub readonly history: History = History.new(),
  pub readonly line_count: Size = 0,
  // The pay lines that may not have reached payroll yet.
  pub readonly unsent: List<PayLine> = [],
  // True from when payroll is found to have lines that the board didn't know of, until the clerk
  // next changes it. Arrivals may have been lost too.
  pub was_behind: Bool = false,
}
  // A terminal lists only crews that are away, and each of those is listed by one terminal.
  claim @waiting.joins(@stations.by_id, @crews.by_id)
  claim every id: Id<Crew> {
    if @crews.has(id) { @waiting.owner_of(id) is not none }
  }

  // Each crew is found by its own number, so no crew is on the board twice.
  claim every id: Id<Crew> {
    if @crews.has(id) { @crews.find(@crews.at(id).number) == id }
  }
  claim every number: CrewNumber {
    if @crews.find(number) is some(id) { @crews.at(id).number == number }
  }

  // Each terminal is found by its own name, and by no other, whatever its capitals.
  claim every id: Id<Station> {
    if @stations.get(id) is some(station) { @stations.find(unicode.name_key(station.name)) == id }
  }
  claim every key: Text {
    if @stations.find(key) is some(id) { unicode.name_key(@stations.at(id).name) == key }
  }

  // A stay begins after the crew's last one ended, so no minute is paid twice.
  claim every id: Id<Crew> {
    if @crews.get(id) is some(crew) { not @history.bars(crew.number, crew.arrived) }
  }

  // Each unsent line has a number of its own, which the next call won't get.
  claim have_own_numbers(@unsent, @line_count)

  // Nor will it get the number of a call that's listed.
  claim @history.lists_none_above(@line_count)

  // No line number is given out twice, and no call is forgotten unless it's taken back.
  claim every method { @line_count >= old @line_count }
  claim every method except [take_back, note_cancellation] {
    every number: CrewNumber, arrived: Minute {
      if (old @history).bars(number, arrived) { @history.bars(number, arrived) }
    }
  }

  // A call that has been taken back never stands again, so it can't be cancelled twice.
  claim every method {
    every line: Size, number: CrewNumber {
      if @history.lists_standing(line, number) {
        (old @history).lists_standing(line, number) or line > old @line_count
      }
    }
  }

  // Only the methods that are there to do so can change a terminal, or drop a pay line.
  claim every method except [add_station, enter_station, rename_station, remove_station, restore] {
    identical(@stations, old @stations)
  }
  claim every method except [mark_sent] { @unsent.starts_with(old @unsent) }
  claim every method except [call, take_back, mark_sent] { @unsent == old @unsent }

spec fn have_own_numbers(lines: [PayLine], line_count: Size) -> Bool {
  every at in 0..lines.size {
    lines[at].number <= line_count
      and every earlier in 0..at { lines[earlier].number != lines[at].number }
  }
}

pub proof fn terminals_share_no_name(board: Board, one: Id<Station>, other: Id<Station>) {
  require board.stations.has(one) and board.stations.has(other) and one != other
  claim unicode.name_key(board.stations.at(one).name)
    != unicode.name_key(board.stations.at(other).name)
}

pub fn Board.new() -> Board { Board {} }

// Returns the terminal where this crew is waiting, or none if it's home.
pub fn Board.station_of(self, number: CrewNumber) -> Id<Station>? {
  claim every id: Id<Crew> {
    if @crews.get(id)?.number == number { result == @waiting.owner_of(id) and result is not none }
  }

  claim if @crews.find(number) is none { result is none }

  @waiting.owner_of(try @crews.find(number))
}

// Returns a terminal's crews in the order of their turns, whether or not they're rested.
pub fn Board.queue(self, station: Id<Station>) -> List<Id<Crew>> {
  claim is_permutation(result, @waiting.members_of(station))
  claim every at in 1..result.size {
    not goes_before(@crews.at(result[at]), @crews.at(result[at - 1]))
  }

  @waiting.members_of(station).sorted_by(id => @crews.at(id).turn())
}

pub fn Board.add_station(edit self, name: Name) -> Id<Station> {
  claim identical(self, Board { ..old self, stations: @stations, history: @history })
  claim @history.has_same_calls(old @history)
  claim succeeds == ((old @stations).find(unicode.name_key(name)) is none)
  claim if fails { identical(self, old self) }
  claim if succeeds {
    @stations.get(result)?.name == name
      and @stations.find(unicode.name_key(name)) == result
      and not (old @stations).has(result)
      and keeps_other_stations(old self, self, result)
  }

  // It takes over the calls of a removed terminal whose last name it has, and no others.
  claim if succeeds {
    every at in 0..@history.recent.size {
      station_of_call(self, at)
        == if key_of_call(old self, at) == unicode.name_key(name) {
          some(result)
        } else {
          station_of_call(old self, at)
        }
    }
  }

  station = @enter_station(name)
  @history.follow_addition(name)
  station
}

// Takes over no calls, as is right for a terminal that's only being loaded.
fn Board.enter_station(edit self, name: Name) -> Id<Station> {
  @stations.add(unicode.name_key(name), Station { name }) else fail Refusal.terminal_exists
}

// The terminal's own name is accepted, so that its capitals can be corrected.
pub fn Board.rename_station(edit self, station: Id<Station>, name: Name) {
  require @stations.has(station)

  claim fails == ((old @stations).find(unicode.name_key(name)) is some(other) and other != station)
  claim if fails { identical(self, old self) }
  claim if succeeds {
    @stations.get(station)?.name == name and keeps_other_stations(old self, self, station)
  }

  // No crew changes or moves, and no line is made or changed.
  claim identical(self, Board { ..old self, stations: @stations, history: @history })
  claim @history.has_same_calls(old @history)

  // Nor does a call gain, lose or change the terminal that its crew would go back to.
  claim every at in 0..@history.recent.size {
    station_of_call(self, at) == station_of_call(old self, at)
  }

  if not @stations.rename(station, unicode.name_key(name)) { fail Refusal.terminal_exists }
  @history.follow_rename(@stations.at(station).name, name)
  @stations.at(station).name = name
}

pub fn Board.remove_station(edit self, station: Id<Station>) {
  claim succeeds == @waiting.members_of(station).is_empty()
  claim if succeeds {
    not @stations.has(station) and keeps_other_stations(old self, self, station)
  }

  claim if fails { identical(self, old self) }
  claim identical(self, Board { ..old self, stations: @stations })

  if not @waiting.members_of(station).is_empty() { fail Refusal.terminal_has_crews }
  _ = @stations.remove(station)
}

pub fn Board.arrive(edit self, station: Id<Station>, crew: Crew, now: Minute) -> Id<Crew> {
  require @stations.has(station)

  claim succeeds
    == ((old self).station_of(crew.number) is none
      and 0 <= now - crew.arrived <= 43_200
      and not @history.bars(crew.number, crew.arrived))
  claim keeps_pay(old self, self)
  claim if fails { identical(self, old self) }
  claim if succeeds {
    @crews.get(result) == crew and @station_of(crew.number) == station
  }

  claim if succeeds {
    keeps_other_crews(old self, self, result) and not (old @crews).has(result)
  }

  if @station_of(crew.number) is some(other) { fail Refusal.already_away(other) }
  if crew.arrived > now { fail Refusal.arrives_in_future }
  if now - crew.arrived > max_minutes_back { fail Refusal.arrives_too_long_ago }
  if @history.barring_call(crew) is some(called) { fail Refusal.before_last_call(called) }

  @enter(station, crew)
}

fn Board.enter(edit self, station: Id<Station>, crew: Crew) -> Id<Crew> {
  proved require @stations.has(station) and not @history.bars(crew.number, crew.arrived)

  id = @crews.add(crew.number, crew) else panic("a crew that's at no terminal isn't on the board")
  @waiting.put(station, id)
  id
}

// Takes back an arrival that was recorded by mistake. It makes no pay line.
pub fn Board.strike(edit self, id: Id<Crew>) {
  claim not @crews.has(id) and keeps_other_crews(old self, self, id) and keeps_pay(old self, self)

  _ = @waiting.remove_member(id)
  _ = @crews.remove(id)
}

// Returns the crew that a train at this terminal would take, or none if no crew there is rested.
pub fn Board.next_to_call(self, station: Id<Station>, now: Minute) -> Id<Crew>? {
  claim if result is some(id) { is_first(self, id, station, now) }
  claim if result is none {
    every id: Id<Crew> { not can_go(self, id, station, now) }
  }

  @waiting.members_of(station)
    .filter(id => @crews.at(id).is_rested(now))
    .min_by(id => @crews.at(id).turn())
}

// Sends the next crew home from this terminal, and returns its pay line.
pub fn Board.call(edit self, station: Id<Station>, now: Minute) -> PayLine? {
  claim @terms == old @terms

  // A call is refused only if it couldn't have a line of its own.
  claim fails
    == (old @line_count == Size.largest()
      and any id: Id<Crew> { can_go(old self, id, station, now) })
  claim if fails { identical(self, old self) }

  // A train never leaves a rested crew behind and goes empty.
  claim if succeeds and result is none {
    identical(self, old self) and every id: Id<Crew> { not can_go(self, id, station, now) }
  }

  claim if succeeds and result is some(line) {
    (old @crews).find(line.crew.number) is some(id)
      and (old @crews).get(id) == line.crew
      and is_first(old self, id, station, now)
      and keeps_other_crews(old self, self, id)
      and every any_station: Id<Station> { not @waiting.members_of(any_station).has(id) }
  }

  claim if succeeds and result is some(line) {
    @station_of(line.crew.number) is none
      and @stations.get(station)?.name == line.station
      and line.called == now
      and line.threshold == @terms.threshold
      and line.pay == max(now - line.crew.arrived - @terms.threshold, 0)
  }

  // The line is queued and listed once, under a new number.
  claim if succeeds and result is some(line) {
    @unsent == old @unsent + [line]
      and @history.recent.last() == PastCall { source: :made(line) }
      and line.cancels is none
      and line.number == old @line_count + 1
      and @line_count == line.number
  }

  // It pays for no time that an earlier line paid for, and no later line can pay for its time.
  claim if succeeds and result is some(line) {
    not (old @history).bars(line.crew.number, line.crew.arrived)
      and line.crew.arrived <= now
      and every number: CrewNumber, arrived: Minute {
        @history.bars(number, arrived)
          == ((old @history).bars(number, arrived)
            or (number == line.crew.number and arrived < now))
      }
  }

  id = try @next_to_call(station, now)
  number = Size.of(@line_count + 1) else fail Refusal.no_line_number
  _ = @waiting.remove_member(id)
  crew = @crews.remove(id) else panic("a terminal lists only crews that are on the board")
  @line_count = number

  line = PayLine {
    number,
    crew,
    station: @stations.at(station).name,
    called: now,
    threshold: @terms.threshold,
    pay: crew.pay(now, @terms.threshold),
  }

  @history.add(PastCall { source: :made(line) })
  @unsent.push(line)
  line
}

// Takes back the call at this position in the history, and returns its crew, who is waiting again.
pub fn Board.take_back(edit self, at: Size) -> Id<Crew> {
  require at < @history.recent.size

  spec call = old @history.recent[at]
  claim @terms == old @terms
  claim if fails { identical(self, old self) }
  claim call.source is :made(line)
    and succeeds
      == (not call.is_taken_back
        and can_return(old self, at, line)
        and old @line_count < Size.largest())

  // The crew has its old arrival and rest, which are all that its turn and pay go by.
  claim if succeeds { has_returned(old self, self, result, at) }

  // The call no longer counts, and every other still does.
  claim if succeeds { @history.has_cancelled(old @history, at) }
  claim if succeeds and call.source is :made(line) {
    (old @history).lists_standing(line.number, line.crew.number)
      and not @history.lists_standing(line.number, line.crew.number)
  }

  claim if succeeds and call.source is :made(line) {
    @line_count == old @line_count + 1
      and @unsent == old @unsent + [PayLine { ..line, number: @line_count, cancels: line.number }]
  }

  line = copy @history.line_at(at)
  if @history.recent[at].is_taken_back { fail Refusal.already_taken_back }
  station = @station_to_return_to(at)
  number = Size.of(@line_count + 1) else fail Refusal.no_number_to_cancel

  @history.cancel(at)
  proof histories.stay_is_free(@history, at, line)
  @line_count = number
  @unsent.push(PayLine { ..line, number, cancels: line.number })
  @enter(station, line.crew)
}

// Fails if the crew of the call at this position can't wait there again.
fn Board.station_to_return_to(self, at: Size) -> Id<Station> {
  require at < @history.recent.size

  claim @history.recent[at].source is :made(line)
    and succeeds == can_return(self, at, line)
    and if succeeds { station_of_call(self, at) == result }

  line = @history.line_at(at)
  if @station_of(line.crew.number) is some(other) { fail Refusal.already_away(other) }
  if @history.is_called_again(at) { fail Refusal.called_again }
  destination = @destination(at)
  destination.station else fail Refusal.terminal_gone(destination.name)
}

// A missed call has none, since it can't be taken back.
pub fn Board.destination(self, at: Size) -> Destination {
  require at < @history.recent.size and @history.recent[at].source is :made(_)

  claim result.station == station_of_call(self, at)

  @history.destination(at, @stations)
}

pub fn Board.mark_sent(edit self, sent: [PayLine]) {
  claim every line: PayLine {
    @unsent.has(line) == ((old @unsent).has(line) and not sent.has(line))
  }

  claim identical(self, Board { ..old self, unsent: @unsent })

  @unsent.retain(line => not sent.has(line))
}

// The claims' own wording of the spec, which doesn't use the code's rest or turn.
spec fn can_go(board: Board, id: Id<Crew>, station: Id<Station>, now: Minute) -> Bool {
  board.waiting.owner_of(id) == station
    and board.crews.get(id) is some(crew)
    and now - crew.arrived >= crew.rest
}

spec fn is_first(board: Board, id: Id<Crew>, station: Id<Station>, now: Minute) -> Bool {
  can_go(board, id, station, now) and every other: Id<Crew> {
    if other != id and can_go(board, other, station, now) {
      goes_before(board.crews.at(id), board.crews.at(other))
    }
  }
}

spec fn goes_before(crew: Crew, other: Crew) -> Bool {
  crew.arrived < other.arrived or (crew.arrived == other.arrived and crew.number < other.number)
}

spec fn key_of_call(board: Board, at: Size) -> Text? {
  some(PastCall { source: :made(line), renamed_to, .. }) =
    board.history.recent.get(at) else return none
  unicode.name_key(renamed_to else line.station)
}

spec fn station_of_call(board: Board, at: Size) -> Id<Station>? {
  key = try key_of_call(board, at)
  if board.history.recent[at].is_detached { none } else { board.stations.find(key) }
}

spec fn can_return(board: Board, at: Size, line: PayLine) -> Bool {
  board.crews.find(line.crew.number) is none
    and not board.history.has_later_call(at, line.crew.number)
    and station_of_call(board, at) is not none
}

spec fn has_returned(before: Board, after: Board, id: Id<Crew>, at: Size) -> Bool {
  before.history.recent.get(at)?.source is some(:made(line))
    and after.crews.get(id) == line.crew
    and after.waiting.owner_of(id) == station_of_call(before, at)
    and not before.crews.has(id)
    and keeps_other_crews(before, after, id)
}

spec fn keeps_pay(before: Board, after: Board) -> Bool {
  after.terms == before.terms
    and after.history == before.history
    and after.line_count == before.line_count
    and after.unsent == before.unsent
    and after.was_behind == before.was_behind
}

spec fn keeps_other_crews(before: Board, after: Board, changed: Id<Crew>) -> Bool {
  every id: Id<Crew> {
    if id != changed {
      after.crews.get(id) == before.crews.get(id)
        and after.waiting.owner_of(id) == before.waiting.owner_of(id)
    }
  }
}

spec fn keeps_other_stations(before: Board, after: Board, changed: Id<Station>) -> Bool {
  every id: Id<Station> {
    if id != changed {
      after.stations.get(id) == before.stations.get(id)
        and if before.stations.has(id) { after.stations.name_of(id) == before.stations.name_of(id) }
    }
  }
}
