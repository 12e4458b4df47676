// Times of day, which are counted in minutes from midnight.

pub const hour = 60
pub const midnight = 24 * hour

// Every flight in the timetable takes off and lands between these two times.
pub const opening = 6 * hour
pub const curfew = 23 * hour

// The timetable moves in steps of this many minutes.
pub const step = 5

pub type Minute = Int where 0 <= it <= midnight

// A wave is known by the time that its flights leave the hub.
pub type Wave = Minute where opening <= it <= curfew and it % step == 0

pub fn time_text(minute: Int) -> Text {
  "{(minute / hour % 24).zero_pad(2)}:{(minute % hour).zero_pad(2)}"
}

pub fn duration_text(minutes: Int) -> Text {
  if minutes < hour { "{minutes}m" } else { "{minutes / hour}h {(minutes % hour).zero_pad(2)}m" }
}

expect time_text(545) == "09:05"
expect time_text(midnight) == "00:00"
expect duration_text(45) == "45m"
expect duration_text(185) == "3h 05m"
