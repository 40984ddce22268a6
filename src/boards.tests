import ./minutes

fn crew(number: CrewNumber, arrived: Minute, rest: minutes.Minutes = 600) -> Crew {
  Crew { number, name: "Crew {number}", arrived, rest }
}

fn Board.numbers_at(self, station: Id<Station>) -> List<CrewNumber> {
  @queue(station).map(id => @crews.at(id).number)
}

test "a terminal queues its crews by arrival, and then by number" {
  var board = Board.new()
  elko = board.add_station("Elko")
  ogden = board.add_station("Ogden")
  for arrival in [crew(30, 200), crew(100, 100), crew(9, 100), crew(1, 300)] {
    _ = board.arrive(elko, arrival, 300)
  }

  expect board.numbers_at(elko) == [9, 100, 30, 1]
  expect board.numbers_at(ogden).is_empty()
}

test "a crew that's away can't arrive again" {
  var board = Board.new()
  elko = board.add_station("Elko")
  ogden = board.add_station("Ogden")
  _ = board.arrive(elko, crew(7, 100), 100)
  expect board.arrive(each(elko, ogden), crew(7, 200), 200) fails :already_away(_)
  expect board.station_of(7) == elko
}

test "an arrival can't be in the future" {
  var board = Board.new()
  elko = board.add_station("Elko")
  expect board.arrive(elko, crew(7, 101), 100) fails :arrives_in_future
}

test "two terminals can't have the same name" {
  var board = Board.new()
  _ = board.add_station("Elko")
  expect board.add_station(each("Elko", "ELKO")) fails :terminal_exists
}
