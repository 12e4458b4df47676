// The aircraft that are for sale, and what it takes to fly them.
import json { Json }
import ./cities { City, distance }
import ./clock

const taxi_minutes = 15

// `speed` is in kilometers an hour, and `running_cost` in dollars a minute.
pub table Model | title: Str  | seats: Int | speed: Int | running_cost: Int | price: Int {
  pipit         | "Pipit"     | 36         | 520        | 20                | 60_000
  curlew        | "Curlew"    | 64         | 680        | 38                | 130_000
  albatross     | "Albatross" | 110        | 820        | 64                | 260_000
}

pub Model is Json

// A plane is known by the name on its nose, so a fleet has at most one for each of these.
pub table Name | title: Str {
  ada          | "Ada"
  bea          | "Bea"
  cleo         | "Cleo"
  dot          | "Dot"
  edie         | "Edie"
  flo          | "Flo"
  gwen         | "Gwen"
  hope         | "Hope"
}

pub Name is Json

// The time from gate to gate, rounded up to a step of the timetable.
pub fn Model.minutes(self, from: City, to: City) -> Int {
  claim taxi_minutes <= result <= 5 * clock.hour

  taxi_minutes + (distance(from, to) * clock.hour).ceil_div(@speed * clock.step) * clock.step
}

// 459 km takes a Pipit 53 minutes in the air, and an Albatross 34.
expect Model.pipit.minutes(:halfway, :aldermouth) == 70
expect Model.albatross.minutes(:halfway, :aldermouth) == 50
