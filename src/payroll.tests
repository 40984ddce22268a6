import ./crews { Crew, Name }

fn line_for(number: Size, name: Name) -> PayLine {
  crew = Crew { number: 7, name, arrived: 29_988_480, rest: 600 }
  PayLine { number, crew, station: "Elko", called: crew.arrived + 1005, threshold: 960, pay: 45 }
}

const ada_row = "1,7,Ada,Elko,2027-01-07T08:00:00Z,2027-01-08T00:45:00Z,1005,960,45\n"

test "a new file begins with the header" {
  expect with_lines([], [line_for(1, "Ada")]) == "{header}{ada_row}"
}

test "a line that's there already isn't repeated" {
  once = with_lines([], [line_for(1, "Ada")])
  expect with_lines(once, [line_for(1, "Ada")]) == once
}

test "several lines are added in order, apart from any that are there" {
  lines = [1, 2, 3].map(number => line_for(number, "Ada"))
  rest_of_row = ada_row.trim_prefix("1")
  expect with_lines(with_lines([], lines[..each(0..=3)]), lines)
    == "{header}1{rest_of_row}2{rest_of_row}3{rest_of_row}"
}

test "line 1 isn't mistaken for line 11" {
  eleven = with_lines([], [line_for(11, "Ada")])
  expect with_lines(eleven, [line_for(1, "Ada")]) == "{header}1{ada_row}{ada_row}"
}

test "what's in the file is kept, even with no line ending" {
  expect with_lines("checked by Jo", [line_for(1, "Ada")]) == "checked by Jo\n{ada_row}"
}

test "a spreadsheet won't run a name" { expect row_of(line_for(1, "=1+1")).contains("'=1+1") }

test "no name disturbs the other cells" (name: Name) {
  [cells] = csv.rows(row_of(line_for(1, name)), ',') else panic("a line is one row")
  expect cells.size == 9 and csv.unescape_formula(cells[2]) == name and cells[8] == "45"
}
