fn utc(text: Str) -> Minute {
  minute_of(time.parse("{text}:00Z") else panic("that's a time")) else panic("it's in range")
}

fn denver() -> Zone {
  zone.parse_posix("MST7MDT,M3.2.0,M11.1.0") else panic("that's a zone")
}

expect minute_of(Moment.from_ms(119_999)) == 1
expect minute_of(Moment.from_ms(-1)) is none
expect time_text(last_minute, Zone.new_utc()) == "9999-12-31 23:59"

test "a length is hours, or hours and minutes" {
  expect read_length("10") == 600 and read_length("0:05") == 5 and read_length("100:59") == 6059
  expect length_text(965) == "16:05"
  expect read_length(each("", ":30", "1:", "1:5", "1:60", "-1", "1.5", "999999999999999999"))
    is none
}

test "whole hours have two digits at most, unless a colon follows" (hours: u16) {
  digits = hours.zero_pad(each(1..=4))
  expect read_length(digits) == if digits.size <= 2 { some(Int(hours) * 60) } else { none }
  expect read_length("{digits}:00") == Int(hours) * 60
}

test "a length reads back as it's written" (minutes: Minutes) {
  expect read_length(length_text(minutes)) == minutes
}

test "a time is local, and is today's unless it has a date" {
  now = utc("2027-01-07T03:00")
  expect time_text(now, denver()) == "2027-01-06 20:00"
  expect read_time("9:30", now, denver()) == utc("2027-01-06T16:30")
  expect read_time("20:01", now, denver()) == now + 1
  expect read_time("2027-01-05 23:50", now, denver()) == utc("2027-01-06T06:50")
}

test "what isn't a time is refused" {
  text = each("", "9", "24:00", "2027-02-30 10:00", "2027-01-05", "1969-01-01 10:00", "a b c")
  expect read_time(text, utc("2027-01-07T03:00"), denver()) is none
}

test "an hour that the clocks repeat is its latest so far, and one that they skip is refused" {
  expect read_time("1:30", utc("2026-11-01T08:00"), denver()) == utc("2026-11-01T07:30")
  expect read_time("1:30", utc("2026-11-01T08:30"), denver()) == utc("2026-11-01T08:30")
  expect read_time("1:30", utc("2026-11-01T09:00"), denver()) == utc("2026-11-01T08:30")
  expect read_time("2:30", utc("2027-03-14T12:00"), denver()) is none
}

test "no text causes a panic" (text: Text, now: Minute) {
  _ = read_length(text)
  _ = read_time(text, now, denver())
}
