// What the board and the search show in windows of different widths.
import system { FakeDisk }
import extra/term_ui as ui
import ./crews { Crew, CrewNumber }
import ./desks { Desk, down, home }
import ./minutes { Minute, length_text, time_text }

with Fs, Disk, FileInfo, FileControl = FakeDisk.new()

const scrollbar = "┃"

fn has_row(screen: Str, start: Str, end: Str) -> Bool {
  screen.lines()
    .any(row => row.starts_with(start) and row.trim_suffix(scrollbar).trim_end().ends_with(end))
}

test "names show at 50 columns, and a long one leaves a heading its count" {
  var desk = Desk.at_elko()
  _ = desk.press("nNorth Platte Bailey Yard East\ra104200\rChristopher Vasquez\r")
  desk.session.resize((50, 24))
  screen = desk.press("")
  expect has_row(screen, "> Pat Huxley 1 ", " rested 24:59 539")
  expect has_row(screen, "Christopher", " 104200 10:00 0:00 0")

  desk.session.resize((each(50, 80), 24))
  expect has_row(desk.press(""), "Elko", " (3 waiting)")
  expect has_row(desk.press(""), "North Platte", " (1 waiting)")
}

// No figures are wider than this crew's. Its arrival can't be typed, but a saved board may have it.
fn Desk.add_widest_crew(edit self) {
  crew = Crew { number: Int.max_value(), name: "Bo", arrived: 0, rest: 600 }
  _ = @app.office.change(board => board.arrive(board.stations.by_id.id_at(0), crew, 0))
}

type Width = Int where 50 <= it <= 100
type SixDigits = Int where 0 <= it <= 999_999
type Under100Hours = Int where 0 <= it < 6000
type NameSize = Int where 1 <= it <= 60

// Each of the second kind takes two columns.
table Script | letters: Str {
  latin      | "Éabcdefghij"
  japanese   | "山田太郎佐藤花子"
}

data DrawnName { script: Script, size: NameSize }

fn DrawnName.first(self, count: Size) -> Text {
  letters = @script.letters.char_list()
  List.filled_by(min(count, @size), at => "{letters[at % letters.size]}").join("")
}

data Stay { name: DrawnName, number: SixDigits, held: Under100Hours, rest: Under100Hours }

test "from 50 columns up, the board and the search show each name and its figures" (
  width: Width,
  terminal: DrawnName,
  stay: Stay,
  follows_mistake: Bool,
) {
  var desk = Desk.new((each(50, width), 24))
  desk.app.office.change(board => board.terms.threshold = 0)
  _ = desk.press("n1{terminal.first(60)}\r")
  if follows_mistake {
    desk.add_widest_crew()
    _ = desk.press(down)
    expect desk.press("x!").contains("Removed the arrival")
  }

  arrived = time_text(desk.now - stay.held, desk.app.local)
  _ = desk.press("a{stay.number}\r2{stay.name.first(60)}\t{arrived}\t{length_text(stay.rest)}\r")
  rest_left = if stay.rest > stay.held { length_text(stay.rest - stay.held) } else { "rested" }

  // Only what's inside the search's box counts for it.
  board = desk.press("")
  search = desk.press("/").lines().filter_map(row => row.split_text("│").get(1)).join("\n")
  for screen in [board, search] {
    expect screen.contains("1{terminal.first(11)}") and screen.contains("2{stay.name.first(11)}")
    expect screen.replace(" {arrived}", "")
      .contains("{stay.number} {rest_left} {length_text(stay.held)} {stay.held}")
  }

  expect has_row(board, "1{terminal.first(11)}", " (1 waiting)")
  expect desk.frame().columns < 80 or board.contains(arrived)
}

test "a heading shows its count, however wide the figures below it" (terminal: DrawnName) {
  var desk = Desk.new((each(20, 50, 80), 40))
  _ = desk.press("n{terminal.first(60)}\r")
  desk.add_widest_crew()
  for number in 1..10 { _ = desk.press("a{number}\rBo\r") }
  expect has_row(desk.press(home), terminal.first(1), " (10 waiting)")
}

test "a resize keeps the selection, and a narrow search goes to the chosen match" {
  var desk = Desk.at_elko()
  desk.session.resize((50, 24))
  expect ui.highlighted_text(desk.frame()).contains("Ada King")
  _ = desk.press("/{down}\r")
  expect ui.highlighted_text(desk.frame()).contains("Cy Young")
}

data ListedCall { name: DrawnName, number: CrewNumber, held: Minute, is_taken_back: Bool }

test "from 50 columns up, the list shows each call, however long its names and numbers" (
  width: Width,
  terminal: DrawnName,
  call: ListedCall,
  lines_before: u32,
) {
  var desk = Desk.new((each(50, width), 24))
  line = each(Int(lines_before), Size.largest() - 2) + 1
  desk.app.office.change(board => {
    board.terms.threshold = 0
    board.skip_past_line(line - 1)
    station = board.add_station("1{terminal.first(60)}")
    crew = Crew { number: call.number, name: "2{call.name.first(60)}", arrived: 0, rest: 0 }
    _ = board.arrive(station, crew, 0)
    _ = board.call(station, call.held)
    if call.is_taken_back { _ = board.take_back(0) }
  })

  _ = desk.press("<")
  list = " {desk.dialog_rows()[2..].join(" ").replace(",", "")} "
  expect list.contains("2{call.name.first(11)}")
  for figure in [line, call.number, call.held] { expect list.contains(" {figure} ") }
  expect list.contains(" taken back ") == call.is_taken_back
  expect list.contains(time_text(call.held, desk.app.local))
  expect desk.frame().columns < 80 or list.contains("1{terminal.first(6)}")
}

// Returns the rows of the help, which are the last on the screen.
fn Desk.help_rows(edit self) -> List<Text> {
  rows = @press("").lines().map(row => Text(row))
  first = rows.find_last_where(row => row.starts_with("a arrival")) else panic("the help shows")
  copy rows[first..]
}

test "the help doesn't wrap between a key and what it does" {
  var desk = Desk.with_ogden()
  _ = desk.press("=Carlin\r")
  (width, shortcut) = each((80, "q quit"), (50, "/ find"))
  desk.session.resize((width, 24))
  expect desk.help_rows().any(row => row.contains(shortcut))
}

fn expect_whole_help(terminal: Str, width: Int) {
  var desk = Desk.new((width, 24))
  _ = desk.press("n{terminal}\r")
  rows = desk.help_rows()
  help = "a arrival > train ready at {terminal} x remove / find < calls n terminal q quit = rename"

  // A word that's wider than the window is broken in two.
  expect rows.join("").replace(" ", "") == help.replace(" ", "")
  for key in "a>x/<nq=".chars { expect rows.all(row => not " {row}".ends_with(" {key}")) }
}

test "at no width from 50 to 100 does a row of the help end with a key" {
  expect_whole_help("Carlin", each(50..=100))
}

test "whatever the terminal's name, no row of the help ends with a key, and no word is lost" (
  width: Width,
  first: DrawnName,
  second: DrawnName,
) {
  expect_whole_help("{first.first(60)} {second.first(60)}", width)
}
