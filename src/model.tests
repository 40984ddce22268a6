// Compares the screen and the payroll file with a plain model, which is written from SPEC.md,
// README.md and NOTES.md and calls none of the program's rules.
import io
import random
import system { FakeDisk }
import ./desks { Desk, down, escape, left, right }
import ./office_files { line_numbers, pay_lines, payroll_file }

with Fs, Disk, FileInfo, FileControl = FakeDisk.new()

// The ranges are small, so that ties and repeated numbers are common.
type Few = Int where 0 <= it <= 3
type Place = elko | ogden

// Each place starts with its own name, and may be given any of these.
const new_names: [Str; 4] = ["elko", "ogden", "ELKO", "Wells"]

type Step =
  | arrive(Place, number: Few, ago: Few, rest: Few)
  | train(Place)
  | take_back(calls_ago: Few)
  | rename(Place, name: Few)
  | replace(Place, name: Few)
  | remove_first(Place)
  | set_clock(by: Few)
  | set_threshold(Few)
  | block_payroll(Bool)
  | take_payroll(leaves_blank: Bool)
  | wipe_line(lines_ago: Few)
  | power_cut(seed: Few)

type Steps = List<Step> where it.size <= 24

data Stay { place: Place, number: Int, arrived: Int, rest: Int }

// `cells` are its line's, from the crew to the time of the call.
data Call {
  line: Int,
  stay: Stay,
  terminal: Text,
  called: Int,
  cells: Text,
  threshold: Int,
  pay: Int,
  stands: Bool,
  // The last name of its terminal, if that was removed and none has been added in its place.
  removed: Text? = none,
}

// Its times are minutes since midnight.
type Model {
  now: Int = 8 * 60,
  threshold: Int = 1,
  names: List<Text> = ["elko", "ogden"],
  waiting: List<Stay> = [],
  calls: List<Call> = [],
  pay_lines: List<Text> = [],
  // What the last check of the payroll file found.
  wiped: List<Int> = [],
}

fn hours(minutes: Int, width: Size = 1) -> Text {
  "{(minutes / 60).zero_pad(width)}:{(minutes % 60).zero_pad(2)}"
}

fn Model.name(self, place: Place) -> Text { @names[Int(place)] }

fn Model.places(self) -> List<Place> { Place.all.sorted_by(place => @name(place).lower_ascii()) }

fn Model.is_free_for(self, place: Place, name: Str) -> Bool {
  Place.all.all(other => other == place or not @name(other).equals_no_case_ascii(name))
}

fn Model.rename(edit self, place: Place, name: Str) {
  if @is_free_for(place, name) { @names[Int(place)] = name }
}

// Removes a terminal and its crews, and adds one that's known by the same Place.
fn Model.replace(edit self, place: Place, name: Str) {
  @waiting.retain(stay => stay.place != place)
  last_name = replace(edit @names[Int(place)], name)
  for edit call in @calls {
    if call.removed is none and call.stay.place == place { call.removed = last_name }
    if call.removed is some(removed) and removed.equals_no_case_ascii(name) {
      (call.removed, call.stay.place) = (none, place)
    }
  }
}

fn Model.queue(self, place: Place) -> List<Stay> {
  @waiting.filter(stay => stay.place == place).sorted_by(stay => (stay.arrived, stay.number))
}

fn Model.next(self, place: Place) -> Stay? {
  copy @queue(place).first_where(stay => stay.arrived + stay.rest <= @now)
}

fn Model.pay(self, stay: Stay) -> Int { max(@now - stay.arrived - @threshold, 0) }

fn Model.arrive(edit self, stay: Stay) {
  if @waiting.any(other => other.number == stay.number) { return }
  own_calls = @calls.filter(call => call.stands and call.stay.number == stay.number)
  if own_calls.any(call => call.called > stay.arrived) { return }
  @waiting.push(stay)
}

fn Model.train(edit self, place: Place) {
  stay = @next(place) else return
  @waiting.retain(other => other != stay)
  times = [stay.arrived, @now].map(minute => "2027-01-07T{hours(minute, 2)}:00Z").join(",")
  terminal = @name(place)
  (line, cells, pay) = (@pay_lines.size + 1, "{stay.number},Crew,{terminal},{times}", @pay(stay))
  @calls.push(Call {
    line,
    stay,
    terminal,
    called: @now,
    cells,
    threshold: @threshold,
    pay,
    stands: true,
  })

  @pay_lines.push("{line},{cells},{@now - stay.arrived},{@threshold},{pay},")
}

// The selection stops at the end of the list.
fn Model.take_back(edit self, calls_ago: Int) {
  at = max(@calls.size - 1 - calls_ago, 0)
  call = copy @calls.get(at) else return
  number = call.stay.number
  if not call.stands or @waiting.any(stay => stay.number == number) { return }
  if call.removed is not none { return }
  if @calls[at + 1..].any(later => later.stands and later.stay.number == number) { return }

  @calls[at].stands = false
  @waiting.push(call.stay)
  lengths = "{call.stay.arrived - call.called},{call.threshold},{-call.pay}"
  @pay_lines.push("{@pay_lines.size + 1},{call.cells},{lengths},cancels {call.line}")
}

// Every line has been sent, and the file has those with these numbers.
fn Model.check(edit self, in_file: [Int]) {
  @wiped = @calls
    .map(call => call.line)
    .filter(line => not in_file.has(line) and in_file.any(other => other < line))
}

fn Model.warning(self) -> Text {
  match @wiped {
    [] => ""
    [line] => "1 line is missing from payroll.csv: line {line}."
    [line, ..] => "{@wiped.size} lines are missing from payroll.csv, the lowest being line {line}."
  }
}

fn Model.call_rows(self) -> List<Text> {
  @calls.reversed().map(call => {
    crew = "Crew {call.stay.number} {call.terminal}"
    mark = if call.stands { "" } else { " taken back" }
    "{call.line} {crew} 2027-01-07 {hours(call.called, 2)} {call.pay}{mark}"
  })
}

fn Model.rows(self) -> List<Text> {
  @places().flat_map(place => {
    queue = @queue(place)
    ["{@name(place)} ({queue.size} waiting)"] + queue.map(stay => @row(stay))
  })
}

fn Model.row(self, stay: Stay) -> Text {
  mark = if @next(stay.place) == stay { "> " } else { "" }
  rest_left = stay.arrived + stay.rest - @now
  rest: Text = if rest_left > 0 { hours(rest_left) } else { "rested" }
  held = hours(max(@now - stay.arrived, 0))
  "{mark}Crew {stay.number} 2027-01-07 {hours(stay.arrived, 2)} {rest} {held} {@pay(stay)}"
}

// Returns the keys that select this terminal's heading, from any row.
fn Model.go_to(self, place: Place) -> Text {
  if @places()[0] == place { "{right}{left}" } else { "{left}{right}" }
}

// The table's rows come after the title, a rule and the headings.
fn rows_on(screen: Str) -> List<Text> {
  rows = screen.lines()[3..]
  rows[..rows.find("") else panic("the table has room to spare")].map(row => Text(row))
}

fn number_of(line: Str) -> Int { line.cut(',').0.to_int() else panic("a line has its number") }

fn compare(steps: [Step]) {
  var desk = Desk.new(), model = Model {}, taken = List<Text>(), sent_before = 0
  midnight = desk.now - model.now
  _ = desk.press("nogden\rnelko\r")
  desk.app.office.change(board => board.terms.threshold = 1)

  for step in steps {
    match step {
      :arrive(place, number, ago, rest) => {
        arrived = model.now - ago
        _ = desk.press(
          "{model.go_to(place)}a{number}\rCrew\t{hours(arrived)}\t{hours(rest)}\r{escape}"
        )
        model.arrive(Stay { place, number, arrived, rest })
      }
      :train(place) => {
        _ = desk.press("{model.go_to(place)}>")
        model.train(place)
      }
      :take_back(calls_ago) => {
        _ = desk.press("<")
        expect desk.dialog_rows()[2..].starts_with(model.call_rows().first_items(10))
        _ = desk.press("{down.repeat(calls_ago)}\r!{escape}{escape}")
        model.take_back(calls_ago)
      }
      :rename(place, name) => {
        _ = desk.press("{model.go_to(place)}={new_names[name]}\r{escape}")
        model.rename(place, new_names[name])
      }
      :replace(place, name) => if model.is_free_for(place, new_names[name]) {
        strikes = "{down}x!".repeat(model.queue(place).size)
        _ = desk.press("{model.go_to(place)}{strikes}x!n{new_names[name]}\r")
        model.replace(place, new_names[name])
      }
      :remove_first(place) => if copy model.queue(place).first() is some(stay) {
        _ = desk.press("{model.go_to(place)}{down}x!")
        model.waiting.retain(other => other != stay)
      }
      :set_clock(by) => model.now += by - 1  // It sometimes goes back.
      :set_threshold(threshold) => {
        desk.app.office.change(board => board.terms.threshold = threshold)
        model.threshold = threshold
      }
      :block_payroll(is_blocked) => {
        Fs.denied = if is_blocked { ["office/payroll.csv"] } else { [] }
        desk.session.advance(5s)
      }
      :take_payroll(leaves_blank) => if Fs.denied.is_empty() {
        taken += pay_lines()
        if leaves_blank { io.save(payroll_file, "\n") } else { io.remove(payroll_file) }
      }
      :wipe_line(lines_ago) => if Fs.denied.is_empty()
          and pay_lines().reversed().get(lines_ago) is some(line) {
        io.save(payroll_file, io.read_text(payroll_file).replace("\n{line}\n", "\n"))
        taken.push(line)
      }
      :power_cut(seed) => {
        _ = take desk
        Disk.restart(seed)
        desk = Desk.new()
        desk.app.office.save_and_send()
        model.wiped = []
      }
    }

    desk.now = midnight + model.now
    screen = desk.press("")
    expect rows_on(screen) == model.rows()

    // Payroll has had every line once, unless its file is blocked and the clerk has been warned.
    (sent, in_file) = ((taken + pay_lines()).sorted_by(number_of), line_numbers())
    expect model.pay_lines.starts_with(sent) and in_file.is_sorted()
    expect (sent != model.pay_lines) == screen.contains("still have to be sent")
    expect sent == model.pay_lines or not Fs.denied.is_empty()

    if Fs.denied.is_empty() and (step is :power_cut(_) or sent.size > sent_before) {
      model.check(in_file)
    }

    sent_before = sent.size
    expect screen.contains(model.warning())
    expect screen.contains("missing from") == not model.wiped.is_empty()
  }
}

test "the screen and the payroll file agree with the model" (steps: Steps) { compare(steps) }

// A generated shift seldom has many calls.
test "the screen and the payroll file agree with the model over a long, busy shift" (seed: u64) {
  set_time_limit(120s)
  var rng = random.new(seed), steps = List<Step>()
  for _ in 0..30 {
    place = Place.all[rng.below(2)]
    steps.push(:arrive(place, rng.below(4), rng.below(4), rng.below(4)))
    steps.push(:set_clock(rng.below(4)))
    if rng.below(4) == 0 { steps.push(:rename(Place.all[rng.below(2)], rng.below(4))) }
    steps.push(match rng.below(19) {
      0 => :remove_first(place)
      1 => :set_threshold(rng.below(4))
      2 | 3 => :block_payroll(rng.below(2) == 0)
      4 => :take_payroll(rng.below(2) == 0)
      5 => :power_cut(rng.below(4))
      6..=8 => :take_back(rng.below(4))
      9 | 10 => :wipe_line(rng.below(4))
      11 | 12 => :replace(place, rng.below(4))
      else => :train(Place.all[rng.below(2)])
    })
  }

  compare(steps)
}
