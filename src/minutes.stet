// The board keeps time in whole minutes, as a crew office does.
import time
import zone { LocalTime, Zone }

// The last minute of the year 9999, after which a date can't be written.
const last_minute = 4_223_371_679

// A point in time, counted from the start of 1970 in UTC.
pub type Minute = Int where 0 <= it <= last_minute

// A length of time.
pub type Minutes = Int where 0 <= it <= last_minute

// Drops the seconds. Returns none before 1970 or after 9999.
pub fn minute_of(moment: Moment) -> Minute? { Minute.of(moment.micros().floor_div(60_000_000)) }

pub fn moment_of(minute: Minute) -> Moment { Moment.from_seconds(minute * 60) }

// Writes hours and minutes, as in 16:05.
pub fn length_text(minutes: Int) -> Text {
  require minutes >= 0

  "{minutes / 60}:{(minutes % 60).zero_pad(2)}"
}

// Reads hours and minutes, as in 10:30, or whole hours, as in 10.
pub fn read_length(text: Str) -> Minutes? {
  // A railroader writes 16:00 as 1600, which mustn't be taken for 1,600 hours.
  claim if result is not none { text.has(':') or text.size <= 2 }

  (hours_text, after_colon) = text.cut(':')
  if after_colon is none and hours_text.size > 2 { return none }
  minutes_text = after_colon else "00"
  hours = try Minutes.of(try hours_text.parse_digits(10))
  minutes = try Minutes.of(try minutes_text.parse_digits(10))
  if minutes_text.size != 2 or minutes >= 60 { return none }
  Minutes.of(hours * 60 + minutes)
}

// Writes a local time in the form that `read_time` reads.
pub fn time_text(minute: Minute, local: Zone) -> Text {
  local.format("%Y-%m-%d %H:%M", moment_of(minute))
}

// Reads a local time, as in 2027-01-06 23:50. With no date it's today's, even if that's still to
// come, since a slip of a minute mustn't be taken for a day's rest and pay.
pub fn read_time(text: Str, now: Minute, local: Zone) -> Minute? {
  (date, clock_text) = match text.words().list() {
    [clock] => (local.to_local(moment_of(now)).date, clock)
    [day, clock] => (try time.Date.read(day), clock)
    else => return none
  }

  if not clock_text.has(':') { return none }
  since_midnight = try read_length(clock_text)
  time_of_day = try time.TimeOfDay.of(since_midnight / 60, since_midnight % 60, 0)
  match local.to_moment(LocalTime { date, time: time_of_day }) {
    :unique(moment) => minute_of(moment)
    // The later of the two can't cut a crew's rest short.
    :ambiguous(first, second) => minute_of(if second <= moment_of(now) { second } else { first })
    :skipped(_, _) => none
  }
}
