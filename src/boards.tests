import ./minutes

fn crew(number: CrewNumber, arrived: Minute, rest: minutes.Minutes = 600) -> Crew {
  Crew { number, name: "Crew {number}", arrived, rest }
}

fn Board.numbers_at(self, station: Id<Station>) -> List<CrewNumber> {
  @queue(station).map(id => @crews.at(id).number)
}

test "a terminal queues its crews by arrival, and then by number" {
  var board = Board.new()
  elko = board.add_station("Elko")
  ogden = board.add_station("Ogden")
  for arrival in [crew(30, 200), crew(100, 100), crew(9, 100), crew(1, 300)] {
    _ = board.arrive(elko, arrival, 300)
  }

  expect board.numbers_at(elko) == [9, 100, 30, 1]
  expect board.numbers_at(ogden).is_empty()
}

test "a crew that's away can't arrive again" {
  var board = Board.new()
  elko = board.add_station("Elko")
  ogden = board.add_station("Ogden")
  _ = board.arrive(elko, crew(7, 100), 100)
  expect board.arrive(each(elko, ogden), crew(7, 200), 200) fails :already_away(_)
  expect board.station_of(7) == elko
}

test "an arrival can't be in the future" {
  var board = Board.new()
  elko = board.add_station("Elko")
  expect board.arrive(elko, crew(7, 101), 100) fails :arrives_in_future
}

test "two terminals can't have the same name" {
  var board = Board.new()
  _ = board.add_station("Elko")
  expect board.add_station(each("Elko", "ELKO")) fails :terminal_exists
}

test "removing a terminal frees its name, and leaves the others with theirs" {
  var board = Board.new()
  elko = board.add_station("Elko")
  ogden = board.add_station("Ogden")
  _ = board.arrive(ogden, crew(7, 100), 100)
  board.remove_station(elko)

  expect board.add_station("OGDEN") fails :terminal_exists
  expect board.add_station("Elko") != elko
  expect board.stations.at(ogden).name == "Ogden" and board.numbers_at(ogden) == [7]
}

test "a renamed terminal keeps its crews, and frees its old name" {
  var board = Board.new()
  elko = board.add_station("Elko")
  _ = board.arrive(elko, crew(7, 100), 100)
  board.rename_station(elko, "Carlin")

  expect board.add_station("CARLIN") fails :terminal_exists
  expect board.numbers_at(board.add_station("Elko")).is_empty()
  expect board.call(elko, 700)?.station == "Carlin"
}

test "a terminal can be given its own name, but not another's, whatever the capitals" {
  var board = Board.new()
  elko = board.add_station("Elko")
  _ = board.add_station("Cañon")
  before = board.to_json()
  expect board.rename_station(elko, each("Cañon", "CAÑON", "Can\u{303}on")) fails :terminal_exists
  expect board.to_json() == before

  name: Name = each("Elko", "ELKO")
  board.rename_station(elko, name)
  expect board.to_json() == before.replace("Elko", name)
}

fn Board.called_number(edit self, station: Id<Station>, now: Minute) -> CrewNumber? {
  @call(station, now)?.crew.number
}

test "a train takes the earliest rested crew, and a tie goes to the lower number" {
  var board = Board.new()
  elko = board.add_station("Elko")
  ogden = board.add_station("Ogden")
  _ = board.arrive(ogden, crew(2, 0), 200)
  for arrival in [crew(5, 50, rest: 900), crew(100, 100), crew(9, 100), crew(1, 200)] {
    _ = board.arrive(elko, arrival, 200)
  }

  expect board.called_number(elko, 699) is none
  expect board.called_number(elko, 700) == 9
  expect board.called_number(elko, 949) == 100
  expect board.called_number(elko, 950) == 5
  expect board.numbers_at(elko) == [1] and board.numbers_at(ogden) == [2]
}

test "a call makes one pay line, and the crew can then arrive again, but not earlier" {
  var board = Board.new()
  elko = board.add_station("Elko")
  _ = board.arrive(elko, crew(7, 100), 100)
  line = PayLine {
    number: 1,
    crew: crew(7, 100),
    station: "Elko",
    called: 1100,
    threshold: 960,
    pay: 40,
  }

  expect board.call(elko, 1100) == line
  expect board.call(elko, 1100) is none and board.unsent == [line]

  expect board.arrive(elko, crew(7, 1099), 1200) fails :before_last_call(1100)
  _ = board.arrive(elko, crew(7, 1100), 1200)
  expect board.numbers_at(elko) == [7]
}

// The ranges are small, so that ties and repeated numbers are common.
type Few = Int where 0 <= it <= 5

type Step =
  | arrive(is_at_elko: Bool, number: Few, ago: Few, rest: Few)
  | call(is_at_elko: Bool)
  | take_back(calls_ago: Few)
  | set_clock(by: Few)

test "whatever happens, every stay is waiting or paid, and no time is paid twice" (
  steps: List<Step>,
) {
  var board = Board.new(), now = 100_000, arrivals = 0
  board.terms.threshold = 2
  elko = board.add_station("Elko")
  ogden = board.add_station("Ogden")
  for step in steps {
    match step {
      :arrive(is_at_elko, number, ago, rest) => {
        station = if is_at_elko { elko } else { ogden }
        _ = board.arrive(station, crew(number, now - ago, rest), now) catch _ { continue }
        arrivals += 1
      }
      :call(is_at_elko) => {
        _ = board.call(if is_at_elko { elko } else { ogden }, now)
      }
      :take_back(calls_ago) => if Size.of(board.history.recent.size - 1 - calls_ago) is some(at) {
        _ = board.take_back(at) catch _ { continue }
      }
      :set_clock(by) => now += by - 1  // It sometimes goes back.
    }
  }

  cancelled = board.unsent.filter_map(line => line.cancels)
  standing = board.unsent.filter(line => line.cancels is none and not cancelled.has(line.number))
  expect Set.of(cancelled).size == cancelled.size
  expect board.queue(elko).size + board.queue(ogden).size + standing.size == arrivals
  expect board.unsent.sum(line => line.pay_minutes()) == standing.sum(line => line.pay)
  expect Board.from_json(board.to_json()).to_json() == board.to_json()
  for index, line in board.unsent { expect line.number == index + 1 }
  for index, line in standing {
    expect standing[..index].all(earlier => {
      earlier.crew.number != line.crew.number or earlier.called <= line.crew.arrived
    })
  }
}

test "a saved board has its terms, its crews and its past calls" {
  var board = Board.new()
  board.terms = Terms { usual_rest: 480, threshold: 60 }
  elko = board.add_station("Elko")
  for number in [7, 8] { _ = board.arrive(elko, crew(number, 100), 100) }
  _ = board.call(elko, 800)

  var loaded = Board.from_json(board.to_json())
  expect loaded.terms == board.terms and loaded.unsent == board.unsent
  station = loaded.station_of(8) else panic("8 is waiting")
  expect loaded.arrive(station, crew(7, 799), 800) fails :before_last_call(800)
  expect loaded.call(station, 900) == PayLine {
    number: 2,
    crew: crew(8, 100),
    station: "Elko",
    called: 900,
    threshold: 60,
    pay: 740,
  }
}

test "a file that an earlier version wrote is read, and is written back the same" {
  saved = [
    `{"terms":{"usual_rest":480,"threshold":60},"terminals":[{"name":"Ogden","crews":[]},`,
    `{"name":"Elko","crews":[{"number":8,"name":"Bo","arrived":100,"rest":600}]}],`,
    `"last_called":[[7,800]],"line_count":1,"unsent":[{"number":1,`,
    `"crew":{"number":7,"name":"Ada","arrived":100,"rest":600},`,
    `"station":"Elko","called":800,"threshold":60,"pay":640}]}`,
  ].join("")
  expect Board.from_json(saved).to_json() == saved
}

test "a file loads just when its next call and its unsent lines have numbers of their own" (
  line_count: Few,
  numbers: List<Few>,
) {
  unsent = numbers.first_items(3).map(number => {
    PayLine { number, crew: crew(7, 100), station: "Elko", called: 800, threshold: 960, pay: 0 }
  })

  file = json.encode(Saved { ..Board.new().to_saved(), line_count, unsent })
  used = unsent.map(line => Int(line.number)) + List.filled_by(6, at => line_count + 1 + at)
  loaded = some(Board.from_json(file)) catch _ { none }
  expect (loaded is not none) == (Set.of(used).size == used.size)
}

test "a file that has one crew at two terminals is refused" {
  var board = Board.new()
  _ = board.arrive(board.add_station("Elko"), crew(7, 100), 100)
  _ = board.arrive(board.add_station("Ogden"), crew(8, 100), 100)
  edited = board.to_json().replace(`"number":8`, `"number":7`)
  expect Board.from_json(edited) fails Refusal.already_away(_)
}

// Crew `number` arrives at minute 100, and is called at minute 800.
fn Board.serve(edit self, station: Id<Station>, number: CrewNumber) {
  _ = @arrive(station, crew(number, 100), 100)
  _ = @call(station, 800)
}

test "a board keeps its last 500 calls, and the older ones still bar an arrival" {
  var board = Board.new()
  elko = board.add_station("Elko")
  for number in 1..=502 { board.serve(elko, number) }

  var loaded = Board.from_json(board.to_json())
  expect loaded.history == board.history
  expect loaded.history.recent.map(call => Int(call.crew())) == List.filled_by(500, at => at + 3)
  for number in [1, 2, 3, 502] {
    expect loaded.arrive(
      loaded.stations.by_id.id_at(0),
      crew(number, 799),
      800,
    ) fails :before_last_call(800)
  }
}

test "a file whose calls overlap, lack numbers of their own or are too many is refused" {
  var board = Board.new()
  board.serve(board.add_station("Elko"), 7)
  board.mark_sent(board.unsent)

  var saved = board.to_saved()
  line = board.history.line_at(0)
  match each(0..5) {
    0 => {
      saved.calls.push(PastCall { source: :made(PayLine { ..line, number: 2 }) })
      saved.line_count = 2
    }
    1 => saved.last_called[7] = 101
    2 => saved.line_count = 0
    3 => saved.calls.push(PastCall { source: :made(PayLine { ..line, crew: crew(8, 100) }) })
    else => for _ in 0..500 {
      saved.calls.push(PastCall { source: :missed(MissedCall { number: 1, crew: 8, called: 0 }) })
    }
  }

  expect Board.from_json(json.encode(saved)) fails ImpossibleCalls {}
}

test "a call that's taken back bars no arrival, but the one before it does, however long ago" {
  var board = Board.new()
  elko = board.add_station("Elko")
  board.serve(elko, 7)
  _ = board.arrive(elko, crew(7, 900, rest: 9000), 900)
  for number in 0..each(0, 500) { board.serve(elko, 10 + number) }
  _ = board.call(elko, 9900)

  board = Board.from_json(board.to_json())
  station = board.stations.by_id.id_at(0)
  id = board.take_back(board.history.recent.size - 1)
  expect board.crews.at(id) == crew(7, 900, rest: 9000) and board.numbers_at(station) == [7]
  board.strike(id)

  // Neither call changes what it bars by leaving the list.
  for number in 0..each(0, 500) { board.serve(station, 1000 + number) }
  expect board.arrive(station, crew(7, 799), 800) fails :before_last_call(800)
  _ = board.arrive(station, crew(7, 800), 800)
}

test "a crew goes back to the terminal that it left, though two have swapped names" {
  var board = Board.new()
  elko = board.add_station("Elko")
  ogden = board.add_station("Ogden")
  board.serve(elko, 7)
  board.serve(ogden, 8)
  board.rename_station(elko, "Spare")
  board.rename_station(ogden, "ELKO")
  board.rename_station(elko, "Ogden")

  for at in 0..2 { _ = board.take_back(at) }
  expect board.numbers_at(elko) == [7] and board.numbers_at(ogden) == [8]
  expect board.unsent.map(line => line.station).join(" ") == "Elko Ogden Elko Ogden"
}

test "a saved board knows where a call's terminal went, and a rename that's undone leaves no trace" {
  var board = Board.new()
  elko = board.add_station("Elko")
  board.serve(elko, 7)
  before = board.to_json()
  board.rename_station(elko, "Carlin")

  var loaded = Board.from_json(board.to_json())
  _ = loaded.add_station("Elko")
  _ = loaded.take_back(0)
  expect loaded.station_of(7) == loaded.stations.find("carlin")

  board.rename_station(elko, "Elko")
  expect board.to_json() == before
}
