// The calls that have been made, and the arrivals that they bar.
part destinations

import idmap { Id, NamedIdMap }
import unicode
import ./crews { Crew, CrewNumber, Name }
import ./minutes { Minute, Minutes }
import ./stations { Station }

pub const max_recent = 500

// What a crew is owed for one stay. Lines are numbered from 1, in the order that they're made.
pub data PayLine {
  number: Size,
  crew: Crew,
  station: Name,
  called: Minute,
  threshold: Minutes,
  pay: Minutes,
  // The number of the line that this one repeats, with its held and pay minutes negated.
  cancels: Size? = none,
}

pub fn PayLine.held_minutes(self) -> Int {
  held: Int = @crew.held(@called)
  if @cancels is none { held } else { -held }
}

pub fn PayLine.pay_minutes(self) -> Int {
  if @cancels is none { @pay } else { -@pay }
}

// Only a cancelling line is ever negative, and it takes away just what its call added.
pub proof fn lines_add_up_to_nothing(line: PayLine, number: Size) {
  require line.cancels is none

  spec cancelling = PayLine { ..line, number, cancels: line.number }
  claim line.held_minutes() >= 0 and line.pay_minutes() == line.pay
  claim line.held_minutes() + cancelling.held_minutes() == 0
  claim line.pay_minutes() + cancelling.pay_minutes() == 0
}

// A call that the board knows of only from payroll.csv, where its time may not be readable.
pub data MissedCall { number: Size, crew: CrewNumber, called: Minute? }

pub type Source = made(PayLine) | missed(MissedCall)

// A call *stands* until it's taken back.
pub data PastCall {
  source: Source,
  is_taken_back: Bool = false,
  // These two are for destinations.stet. Ask `History.destination` where the crew goes back to.
  renamed_to: Name? = none,
  is_detached: Bool = false,
}

pub fn PastCall.number(self) -> Size {
  match @source {
    :made(line) => line.number
    :missed(call) => call.number
  }
}

pub fn PastCall.crew(self) -> CrewNumber {
  match @source {
    :made(line) => line.crew.number
    :missed(call) => call.crew
  }
}

pub fn PastCall.called(self) -> Minute? {
  match @source {
    :made(line) => line.called
    :missed(call) => call.called
  }
}

fn PastCall.stands_with(self, crew: CrewNumber) -> Bool { not @is_taken_back and @crew() == crew }

pub type History {
  // When each crew was last called, among the calls that are no longer recent.
  pub readonly older: Map<CrewNumber, Minute> = Map(),
  // The oldest comes first.
  pub readonly recent: Deque<PastCall> = Deque(),
}
  claim @recent.size <= max_recent

  // No line pays for time that an earlier call paid for, and each has a higher number than the
  // last.
  claim every at in 0..@recent.size {
    is_clear_of(@older, @recent[at])
      and every earlier in 0..at { can_follow(@recent[earlier], @recent[at]) }
  }

// Whether a stay that began at `arrived` would overlap one that's been paid for.
pub spec fn History.bars(self, crew: CrewNumber, arrived: Minute) -> Bool {
  has_later(@older, crew, arrived)
    or any at in 0..@recent.size { ends_after(@recent[at], crew, arrived) }
}

// Whether the list has this call, and it's one that hasn't been taken back.
pub spec fn History.lists_standing(self, number: Size, crew: CrewNumber) -> Bool {
  any at in 0..@recent.size {
    @recent[at].source is :made(_) and @recent[at].is_standing(number, crew)
  }
}

pub spec fn History.lists_none_above(self, number: Int) -> Bool {
  every at in 0..@recent.size {
    if @recent[at].source is :made(line) { line.number <= number }
  }
}

pub spec fn History.has_later_call(self, at: Size, crew: CrewNumber) -> Bool {
  any later in at + 1..@recent.size {
    not @recent[later].is_taken_back and match @recent[later].source {
      :made(line) => line.crew.number == crew
      :missed(missed) => missed.crew == crew
    }
  }
}

// Whether this is `before`, with just the call at this position taken back.
pub spec fn History.has_cancelled(self, before: History, at: Size) -> Bool {
  identical(@older, before.older)
    and @recent.size == before.recent.size
    and every each in 0..@recent.size {
      @recent[each].source == before.recent[each].source
        and @recent[each].renamed_to == before.recent[each].renamed_to
        and @recent[each].is_detached == before.recent[each].is_detached
        and @recent[each].is_taken_back == (each == at or before.recent[each].is_taken_back)
    }
}

spec fn has_later(older: Map<CrewNumber, Minute>, crew: CrewNumber, arrived: Minute) -> Bool {
  older.get(crew) is some(called) and arrived < called
}

pub spec fn ends_after(call: PastCall, crew: CrewNumber, arrived: Minute) -> Bool {
  not call.is_taken_back and match call.source {
    :made(line) => line.crew.number == crew and arrived < line.called
    :missed(missed) => missed.crew == crew and missed.called is some(called) and arrived < called
  }
}

spec fn is_clear_of(older: Map<CrewNumber, Minute>, call: PastCall) -> Bool {
  if call.source is :made(line) { not has_later(older, line.crew.number, line.crew.arrived) }
}

spec fn can_follow(earlier: PastCall, call: PastCall) -> Bool {
  if call.source is :made(line) {
    not ends_after(earlier, line.crew.number, line.crew.arrived)
      and if earlier.source is :made(earlier_line) { earlier_line.number < line.number }
  }
}

pub fn History.new() -> History { History {} }

// Returns none if there are too many recent calls, if their lines are out of order, or if one pays
// for time that was already paid.
pub fn History.of(older: Map<CrewNumber, Minute>, recent: [PastCall]) -> History? {
  claim if result is some(history) { history.older == older and history.recent.items() == recent }

  if recent.size > max_recent { return none }
  var history = History { older }
  for at, call in recent {
    invariant history.older == older and history.recent.items() == recent[..at]

    if call.source is :made(line) {
      if history.barring_call(line.crew) is not none or history.lists_above(line.number - 1) {
        return none
      }
    }

    history.add(call)
  }

  history
}

pub fn History.lists_above(self, number: Int) -> Bool {
  claim result == not @lists_none_above(number)

  @recent.any(call => call.source is :made(line) and line.number > number)
}

// Returns the time of the crew's last call that stands, if this stay began before it.
pub fn History.barring_call(self, stay: Crew) -> Minute? {
  claim (result is not none) == @bars(stay.number, stay.arrived)

  called = try @last_called(stay.number)
  if stay.arrived < called { called } else { none }
}

fn History.last_called(self, crew: CrewNumber) -> Minute? {
  claim every arrived: Minute {
    @bars(crew, arrived) == (result is some(called) and arrived < called)
  }

  var latest = copy @older.get(crew)
  for call in @recent {
    if call.stands_with(crew) and call.called() is some(called) {
      latest = max(called, latest else called)
    }
  }

  latest
}

pub fn History.add(edit self, take call: PastCall) {
  proved require if call.source is :made(line) {
    not @bars(line.crew.number, line.crew.arrived) and @lists_none_above(line.number - 1)
  }

  claim @recent.last() == call
  claim if old @recent.size < max_recent {
    @older == old @older and @recent.items() == old @recent.items() + [call]
  }

  // A call that's no longer recent still bars what it did.
  claim every crew: CrewNumber, arrived: Minute {
    @bars(crew, arrived) == ((old self).bars(crew, arrived) or ends_after(call, crew, arrived))
  }

  claim every number: Size {
    if (old self).lists_none_above(number)
        and not (call.source is :made(line) and line.number > number) {
      @lists_none_above(number)
    }
  }

  claim every number: Size, crew: CrewNumber {
    if @lists_standing(number, crew) {
      (old self).lists_standing(number, crew)
        or (call.source is :made(line) and line.number == number)
    }
  }

  if @recent.size == max_recent { @retire_oldest() }
  spec kept = self
  @recent.push_back(call)
  prove every at in 0..kept.recent.size { @recent[at] == kept.recent[at] }
}

fn History.retire_oldest(edit self) {
  proved require @recent.size > 0
  claim @recent.size == old @recent.size - 1
  claim every at in 0..@recent.size { @recent[at] == (old @recent)[at + 1] }
  claim every crew: CrewNumber, arrived: Minute {
    @bars(crew, arrived) == (old self).bars(crew, arrived)
  }

  oldest = @recent.pop_front() else panic("it isn't empty")
  if not oldest.is_taken_back and oldest.called() is some(called) {
    @older[oldest.crew()] = max(called, @older.get(oldest.crew()) else called)
  }

  prove oldest == (old @recent)[0]
  prove every at in 0..@recent.size { @recent[at] == (old @recent)[at + 1] }
}

// Whether the crew of the call at this position has a later one that stands.
pub fn History.is_called_again(self, at: Size) -> Bool {
  require at < @recent.size

  claim result == @has_later_call(at, @recent[at].crew())

  crew = @recent[at].crew()
  for later in at + 1..@recent.size {
    if @recent[later].stands_with(crew) { return true }
  }

  false
}

// Returns the position of this crew's call with this line number, if it's recent and stands.
pub fn History.find_standing(self, line: Size, crew: CrewNumber) -> Size? {
  claim if result is some(at) { at < @recent.size and @recent[at].is_standing(line, crew) }
  claim if result is none {
    every at in 0..@recent.size { not @recent[at].is_standing(line, crew) }
  }

  for at in 0..@recent.size {
    if @recent[at].number() == line and @recent[at].stands_with(crew) { return at }
  }

  none
}

pub spec fn PastCall.is_standing(self, number: Size, crew: CrewNumber) -> Bool {
  not @is_taken_back and match @source {
    :made(line) => line.number == number and line.crew.number == crew
    :missed(missed) => missed.number == number and missed.crew == crew
  }
}

pub fn History.cancel(edit self, at: Size) {
  require at < @recent.size

  claim @has_cancelled(old self, at)
  claim if @recent[at].source is :made(line) { not @lists_standing(line.number, line.crew.number) }
  claim every number: Size, crew: CrewNumber {
    if @lists_standing(number, crew) { (old self).lists_standing(number, crew) }
  }

  claim every crew: CrewNumber, arrived: Minute {
    if @bars(crew, arrived) { (old self).bars(crew, arrived) }
  }

  @recent[at].is_taken_back = true
}

// The calls before a stay don't bar it, so only its own or a later one can.
pub proof fn stay_is_free(history: History, at: Size, line: PayLine) {
  require at < history.recent.size and history.recent[at].source == :made(line)
  require history.recent[at].is_taken_back and not history.has_later_call(at, line.crew.number)
  claim not history.bars(line.crew.number, line.crew.arrived)
}

// Returns the positions of the calls that the board made itself, with the newest first.
pub fn History.listed(self) -> List<Size> {
  var listed = List<Size>()
  for at in reverse 0..@recent.size {
    if @recent[at].source is :made(_) { listed.push(at) }
  }

  listed
}

pub fn History.line_at(self, at: Size) -> PayLine {
  require at < @recent.size

  claim @recent[at].source == :made(result)

  :made(line) = @recent[at].source else panic("only a call that the board made is listed")
  line
}
