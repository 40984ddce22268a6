// The away terminals, and the crews that are waiting at each. This module knows nothing about the
// screen, the disk or the clock.
import idmap { Groups, Id, NamedIdMap }
import unicode
import ./crews { Crew, CrewNumber, Name }
import ./minutes { Minute }

pub data Station { name: Name }

pub type Refusal = terminal_exists | already_away(Id<Station>) | arrives_in_future

// An away terminal is called a Station in the code, since Terminal is the computer's.
pub type Board {
  pub readonly stations: NamedIdMap<Text, Station> = NamedIdMap.new(),
  pub readonly crews: NamedIdMap<CrewNumber, Crew> = NamedIdMap.new(),
  pub readonly waiting: Groups<Station, Crew> = Groups.new(),
}
  // A terminal lists only crews that are away, and each of those is listed by one terminal.
  claim @waiting.joins(@stations.by_id, @crews.by_id)
  claim every id: Id<Crew> {
    if @crews.has(id) { @waiting.owner_of(id) is not none }
  }

  // Each crew is found by its own number, so no crew is on the board twice.
  claim every id: Id<Crew> {
    if @crews.has(id) { @crews.find(@crews.at(id).number) == id }
  }
  claim every number: CrewNumber {
    if @crews.find(number) is some(id) { @crews.at(id).number == number }
  }

pub fn Board.new() -> Board { Board {} }

// Returns the terminal where this crew is waiting, or none if it's home.
pub fn Board.station_of(self, number: CrewNumber) -> Id<Station>? {
  @waiting.owner_of(try @crews.find(number))
}

// Returns a terminal's crews in the order of their turns, whether or not they're rested.
pub fn Board.queue(self, station: Id<Station>) -> List<Id<Crew>> {
  @waiting.members_of(station).sorted_by(id => @crews.at(id).turn())
}

pub fn Board.add_station(edit self, name: Name) -> Id<Station> {
  claim identical(@crews, old @crews) and identical(@waiting, old @waiting)

  @stations.add(unicode.name_key(name), Station { name }) else fail Refusal.terminal_exists
}

pub fn Board.arrive(edit self, station: Id<Station>, crew: Crew, now: Minute) -> Id<Crew> {
  require @stations.has(station)

  claim succeeds == ((old self).station_of(crew.number) is none and crew.arrived <= now)
  claim if fails { identical(self, old self) }
  claim if succeeds {
    @crews.get(result) == crew and @station_of(crew.number) == station
  }

  claim if succeeds {
    keeps_other_crews(old self, self, result) and not (old @crews).has(result)
  }

  if @station_of(crew.number) is some(other) { fail Refusal.already_away(other) }
  if crew.arrived > now { fail Refusal.arrives_in_future }

  id = @crews.add(crew.number, crew) else panic("a crew that's at no terminal isn't on the board")
  @waiting.put(station, id)
  id
}

spec fn keeps_other_crews(before: Board, after: Board, changed: Id<Crew>) -> Bool {
  every id: Id<Crew> {
    if id != changed {
      after.crews.get(id) == before.crews.get(id)
        and after.waiting.owner_of(id) == before.waiting.owner_of(id)
    }
  }
}
