// The scale that all the parts of the timetable share.
import ../rules/clock
import ../rules/plane { turnaround }

pub const first_minute = clock.opening - turnaround
pub const minutes_shown = clock.curfew + turnaround - first_minute

// These are percentages of the timetable's width.
pub fn left_of(minute: Int) -> F64 { width_of(minute - first_minute) }
pub fn width_of(minutes: Int) -> F64 { F64(minutes) * 100.0 / F64(minutes_shown) }
