// The board keeps time in whole minutes, as a crew office does.

// The last minute of the year 9999, after which a date can't be written.
const last_minute = 4_223_371_679

// A point in time, counted from the start of 1970 in UTC.
pub type Minute = Int where 0 <= it <= last_minute

// A length of time.
pub type Minutes = Int where 0 <= it <= last_minute
