// The notation in which tests write planes and airlines down, and read them back.
import ./aircraft { Model, Name }
import ./airline { Airline }
import ./cities { City }
import ./clock { Wave }
import ./plane { Plane, Stop }

// Reads a day such as "HAL 06:00, ALD 09:20 [11:00]", which says when the plane leaves each stop. A
// time in brackets is that flight's wave.
pub fn flying(day: Str, name: Name = :ada, model: Model = :pipit) -> Plane {
  var stops = List<Stop>()
  for part in day.split_text(", ") {
    city = City.all.first_where(it => it.code == part[..3]) else panic("no such city")
    in_wave = part.cut('[').1.map(time => wave(time[..5]))
    stops.push(Stop { city, leaves: minute(part[4..9]), wave: in_wave })
  }

  Plane(name, model, :halfway).with_stops(stops) else panic("that day can't be flown")
}

pub fn minute(time: Str) -> Int {
  (time[..2].to_int() else panic("no hour")) * 60 + (time[3..].to_int() else panic("no minute"))
}

pub fn wave(time: Str) -> Wave { minute(time) }

pub fn day_of(plane: Plane?) -> Text {
  found = plane else return "refused"
  found.stops.map(stop_text).join(", ")
}

fn stop_text(stop: Stop) -> Text {
  in_wave = stop.wave.map(it => " [{clock.time_text(it)}]") else ""
  "{stop.city.code} {clock.time_text(stop.leaves)}{in_wave}"
}

pub fn days_of(plan: Airline) -> List<Text> { plan.planes.map(plane => day_of(plane)) }
pub fn waves_of(plan: Airline) -> Text { plan.waves.map(it => clock.time_text(it)).join(", ") }

// An airline of Pipits, each with one of these days.
pub fn airline_of(days: [Str], waves: [Str] = []) -> Airline {
  var built = Airline()
  for time in waves {
    built = built.with_wave(wave(time)) else panic("that wave is too near")
  }

  for at, day in days { built = built.with_plane(flying(day, name: Name.all[at])) }
  built
}
