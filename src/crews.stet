// One crew's stay at an away terminal: its rest, its pay and its place in the queue.
import unicode
import ./minutes { Minute, Minutes }

pub type CrewNumber = Int where it >= 0

// Names are shown on one row of the board, and written on one line of the payroll file.
pub type Name = Text where is_name(it), "must be one line of text, and not blank"

fn is_name(text: Str) -> Bool {
  not text.is_blank() and not text.char_list().any(char => char.is_unsafe_to_print())
}

// `rest` is how long the crew has to rest, counted from its arrival.
pub data Crew { number: CrewNumber, name: Name, arrived: Minute, rest: Minutes }

pub fn Crew.has_name(self, name: Str) -> Bool { unicode.name_key(@name) == unicode.name_key(name) }

// What a line that's read back from payroll.csv says of the stay that its call ended. It's undated
// if its times can't be read, as when a spreadsheet has reformatted them.
pub type StayEnd = dated(called: Minute) | undated(name: Text?)

// With no time, nothing says which of a crew's stays it was, so the name has to match.
pub fn Crew.is_ended_by(self, end: StayEnd) -> Bool {
  match end {
    :dated(called) => @arrived <= called
    :undated(name) => name is some(given) and @has_name(given)
  }
}

// This is 0 if the computer's clock has been set back to before the arrival.
pub fn Crew.held(self, now: Minute) -> Minutes {
  claim result == if now >= @arrived { now - @arrived } else { 0 }

  max(now - @arrived, 0)
}

pub fn Crew.rest_left(self, now: Minute) -> Int {
  claim result == if now - @arrived >= @rest { 0 } else { @rest - (now - @arrived) }

  max(@arrived + @rest - now, 0)
}

pub fn Crew.is_rested(self, now: Minute) -> Bool {
  claim result == (now - @arrived >= @rest)

  @rest_left(now) == 0
}

pub fn Crew.pay(self, now: Minute, threshold: Minutes) -> Minutes {
  claim result == if now - @arrived > threshold { now - @arrived - threshold } else { 0 }

  // A crew never owes the railroad, and is never paid for longer than it was held.
  claim 0 <= result <= @held(now)

  max(@held(now) - threshold, 0)
}

// Waiting longer never costs a crew pay that it has earned, or rest that it has had.
pub proof fn waiting_loses_nothing(crew: Crew, now: Minute, later: Minute, threshold: Minutes) {
  require now <= later
  claim crew.pay(now, threshold) <= crew.pay(later, threshold)
  claim if crew.is_rested(now) { crew.is_rested(later) }
}

// Crews queue in the order of this key.
pub fn Crew.turn(self) -> (Minute, CrewNumber) { (@arrived, @number) }
