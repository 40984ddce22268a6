// The calls that have been made, and the arrivals that they bar.
import ./crews { Crew, CrewNumber, Name }
import ./minutes { Minute, Minutes }

pub const max_recent = 500

// What a crew is owed for one stay. Lines are numbered from 1, in the order that they're made.
pub data PayLine {
  number: Size,
  crew: Crew,
  station: Name,
  called: Minute,
  threshold: Minutes,
  pay: Minutes,
  // The number of the line that this one repeats, with its held and pay minutes negated.
  cancels: Size? = none,
}

pub fn PayLine.held_minutes(self) -> Int {
  held: Int = @crew.held(@called)
  if @cancels is none { held } else { -held }
}

pub fn PayLine.pay_minutes(self) -> Int {
  if @cancels is none { @pay } else { -@pay }
}

// A call that the board knows of only from payroll.csv, where its time may not be readable.
pub data MissedCall { number: Size, crew: CrewNumber, called: Minute? }

pub type Source = made(PayLine) | missed(MissedCall)

// A call *stands* until it's taken back.
pub data PastCall { source: Source, is_taken_back: Bool = false }

pub fn PastCall.number(self) -> Size {
  match @source {
    :made(line) => line.number
    :missed(call) => call.number
  }
}

pub fn PastCall.crew(self) -> CrewNumber {
  match @source {
    :made(line) => line.crew.number
    :missed(call) => call.crew
  }
}

pub fn PastCall.called(self) -> Minute? {
  match @source {
    :made(line) => line.called
    :missed(call) => call.called
  }
}

fn PastCall.stands_with(self, crew: CrewNumber) -> Bool { not @is_taken_back and @crew() == crew }

pub type History {
  // When each crew was last called, among the calls that are no longer recent.
  pub readonly older: Map<CrewNumber, Minute> = Map(),
  // The oldest comes first.
  pub readonly recent: Deque<PastCall> = Deque(),
}
  claim @recent.size <= max_recent

  // No line pays for time that an earlier call ended.
  claim every at in 0..@recent.size { follows(self, at, @recent[at]) }

// Whether a stay that began at `arrived` would overlap one that's been paid for.
pub spec fn History.bars(self, crew: CrewNumber, arrived: Minute) -> Bool {
  barred_before(self, @recent.size, crew, arrived)
}

spec fn barred_before(history: History, end: Int, crew: CrewNumber, arrived: Minute) -> Bool {
  (history.older.get(crew) is some(called) and arrived < called) or any at in 0..end {
    history.recent.get(at) is some(call) and ends_after(call, crew, arrived)
  }
}

pub spec fn ends_after(call: PastCall, crew: CrewNumber, arrived: Minute) -> Bool {
  not call.is_taken_back and match call.source {
    :made(line) => line.crew.number == crew and arrived < line.called
    :missed(missed) => missed.crew == crew and missed.called is some(called) and arrived < called
  }
}

spec fn follows(history: History, end: Int, call: PastCall) -> Bool {
  if call.source is :made(line) {
    not barred_before(history, end, line.crew.number, line.crew.arrived)
  }
}

pub fn History.new() -> History { History {} }

// Returns none if there are too many recent calls, or if one pays for time that was already paid.
pub fn History.of(older: Map<CrewNumber, Minute>, recent: [PastCall]) -> History? {
  claim if result is some(history) {
    history.older == older and history.recent.into_list() == recent
  }

  if recent.size > max_recent { return none }
  var history = History { older }
  for call in recent {
    if call.source is :made(line) and history.barring_call(line.crew) is not none { return none }
    history.add(call)
  }

  history
}

// The time before which this crew can't arrive.
pub fn History.last_called(self, crew: CrewNumber) -> Minute? {
  claim every arrived: Minute {
    @bars(crew, arrived) == (result is some(called) and arrived < called)
  }

  var latest = copy @older.get(crew)
  for call in @recent {
    if call.stands_with(crew) and call.called() is some(called) {
      latest = max(called, latest else called)
    }
  }

  latest
}

// Returns the time of the crew's last call, if this stay began before it.
pub fn History.barring_call(self, stay: Crew) -> Minute? {
  claim (result is not none) == @bars(stay.number, stay.arrived)

  called = try @last_called(stay.number)
  if stay.arrived < called { called } else { none }
}

pub fn History.add(edit self, take call: PastCall) {
  proved require follows(self, @recent.size, call)

  // A call that's no longer recent still bars what it did.
  claim every crew: CrewNumber, arrived: Minute {
    @bars(crew, arrived) == ((old self).bars(crew, arrived) or ends_after(call, crew, arrived))
  }

  if @recent.size == max_recent and @recent.pop_front() is some(oldest) {
    if not oldest.is_taken_back and oldest.called() is some(called) {
      @older[oldest.crew()] = max(called, @older.get(oldest.crew()) else called)
    }
  }

  @recent.push_back(call)
}

// Whether the crew of the call at this position has a later one that stands.
pub fn History.is_called_again(self, at: Size) -> Bool {
  require at < @recent.size

  crew = @recent[at].crew()
  for later in at + 1..@recent.size {
    if @recent[later].stands_with(crew) { return true }
  }

  false
}

// Returns the position of this crew's call with this line number, if it's recent and stands.
pub fn History.find_standing(self, line: Size, crew: CrewNumber) -> Size? {
  for at in 0..@recent.size {
    if @recent[at].number() == line and @recent[at].stands_with(crew) { return at }
  }

  none
}

pub fn History.cancel(edit self, at: Size) {
  require at < @recent.size

  @recent[at].is_taken_back = true
}

// Returns the positions of the calls that the board made itself, with the newest first.
pub fn History.listed(self) -> List<Size> {
  var listed = List<Size>()
  for at in reverse 0..@recent.size {
    if @recent[at].source is :made(_) { listed.push(at) }
  }

  listed
}

pub fn History.line_at(self, at: Size) -> PayLine {
  require at < @recent.size

  :made(line) = @recent[at].source else panic("only a call that the board made is listed")
  line
}
