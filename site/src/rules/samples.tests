// Ways for tests to write planes down, and to read them back.
import ./aircraft { Model, Name }
import ./cities { City }
import ./clock
import ./plane { Plane, Stop }

// Reads a day such as "HAL 06:00, ALD 08:00", which says when the plane leaves each stop.
pub fn flying(day: Str, name: Name = :ada, model: Model = :pipit) -> Plane {
  var stops = List<Stop>()
  for part in day.split_text(", ") {
    city = City.all.first_where(it => it.code == part[..3]) else panic("no such city")
    stops.push(Stop { city, leaves: minute(part[4..]) })
  }

  Plane(name, model, :halfway).with_stops(stops) else panic("that day can't be flown")
}

pub fn minute(time: Str) -> Int {
  (time[..2].to_int() else panic("no hour")) * 60 + (time[3..].to_int() else panic("no minute"))
}

pub fn day_of(plane: Plane?) -> Text {
  found = plane else return "refused"
  found.stops.map(stop => "{stop.city.code} {clock.time_text(stop.leaves)}").join(", ")
}
