// A plane and its day. This file keeps the rule that a plane departs only from where it last
// landed.
//
// A day is stored as a loop of stops. Each flight runs from one stop to the next, and the last one
// runs back to the first, so there's no way to write down a flight that starts anywhere else.
import json { Json }
import ./aircraft { Model, Name }
import ./cities { City, Route, hub }
import ./clock { Minute, Wave }

// The least time that a plane spends on the ground between two flights.
pub const turnaround = 30

// A wave's flights land at the hub this long before the others leave.
pub const wave_minutes = 30

// `wave` is the one that the flight from this stop is in. It's none for a loose flight.
pub data Stop { city: City, leaves: Minute, wave: Wave? = none }

pub Stop is Json

pub data Flight { plane: Name, model: Model, from: City, to: City, departs: Int, arrives: Int }

pub fn Flight.route(self) -> Route { Route(@from, @to) }
pub fn Flight.minutes(self) -> Int { @arrives - @departs }

// `home` is where the plane spends the night.
pub type Plane {
  pub readonly name: Name,
  pub readonly model: Model,
  pub readonly home: City,
  pub readonly stops: List<Stop>,
}
  claim @stops.is_empty() or @stops[0].city == @home
  claim every at in 0..@stops.size { can_leave(@model, @stops, at) }
  claim every at in 0..@stops.size { keeps_its_wave(@model, @stops, at) }

pub Plane is Json

pub fn Plane.new(name: Name, model: Model, home: City) -> Plane {
  Plane { name, model, home, stops: [] }
}

pub fn city_after(stops: [Stop], at: Size) -> City {
  stops[if at + 1 < stops.size { at + 1 } else { 0 }].city
}

// Whether the flight from this stop goes somewhere, and lands in time for whatever comes next.
fn can_leave(model: Model, stops: [Stop], at: Size) -> Bool {
  (stop, to) = (stops[at], city_after(stops, at))
  deadline = if at + 1 < stops.size { stops[at + 1].leaves - turnaround } else { clock.curfew }
  stop.city != to
    and stop.leaves >= clock.opening
    and stop.leaves + model.minutes(stop.city, to) <= deadline
}

// When a flight has to leave to be in a wave. It's none unless it's to or from the hub.
pub fn departure_for(wave: Wave, model: Model, from: City, to: City) -> Minute? {
  if from == hub { return wave }
  if to == hub { wave - wave_minutes - model.minutes(from, to) } else { none }
}

fn keeps_its_wave(model: Model, stops: [Stop], at: Size) -> Bool {
  wave = stops[at].wave else return true
  departure_for(wave, model, stops[at].city, city_after(stops, at)) == stops[at].leaves
}

// The same plane with another day, or none if it couldn't fly that.
pub fn Plane.with_stops(self, stops: [Stop]) -> Plane? {
  claim if result is some(it) {
    it.name == @name and it.model == @model and it.stops == stops
  }

  if not (every at in 0..stops.size { can_leave(@model, stops, at) }) { return none }
  if not (every at in 0..stops.size { keeps_its_wave(@model, stops, at) }) { return none }
  Plane { name: @name, model: @model, home: stops.first()?.city else @home, stops }
}

// The same day, with the flights that were in this wave left loose.
pub fn Plane.without_wave(self, wave: Wave) -> Plane {
  claim result.flies_as(self)
  claim every at, stop in @stops {
    result.stops[at].wave == if stop.wave == wave { none } else { stop.wave }
  }

  stops = @stops.map(stop => if stop.wave == wave { Stop { ..stop, wave: none } } else { stop })
  Plane { ..self, stops }
}

// The same plane with the same flights at the same times, in whatever waves.
pub spec fn Plane.flies_as(self, other: Plane) -> Bool {
  (@name, @model, @home, @stops.size) == (other.name, other.model, other.home, other.stops.size)
    and every at, stop in @stops {
      stop.city == other.stops[at].city and stop.leaves == other.stops[at].leaves
    }
}

pub fn Plane.flight(self, at: Size) -> Flight {
  (from, to, departs) = (@stops[at].city, city_after(@stops, at), @stops[at].leaves)
  Flight {
    plane: @name,
    model: @model,
    from,
    to,
    departs,
    arrives: departs + @model.minutes(from, to),
  }
}

// Whether one plane could fly these in order, beginning at `start` and finishing at `end`.
pub spec fn is_unbroken(flights: [Flight], start: City, end: City) -> Bool {
  if flights.is_empty() { return start == end }
  flights[0].from == start and flights[flights.size - 1].to == end and every at in 1..flights.size {
    flights[at].from == flights[at - 1].to
      and flights[at].departs >= flights[at - 1].arrives + turnaround
  }
}

pub fn Plane.flights(self) -> List<Flight> {
  claim result.size == @stops.size
  claim every at, flight in result {
    flight.from == @stops[at].city and flight.departs == @stops[at].leaves
  }

  claim is_unbroken(result, @home, @home)
  claim every flight in result {
    clock.opening <= flight.departs < flight.arrives <= clock.curfew
  }

  claim every flight in result { flight.plane == @name and flight.model == @model }

  // A flight in a wave leaves the hub at its time, or lands there exactly 30 minutes before.
  claim every at, flight in result {
    if @stops[at].wave is some(wave) {
      (flight.from == hub and flight.departs == wave)
        or (flight.to == hub and flight.arrives == wave - 30)
    }
  }

  List.filled_by(@stops.size, at => @flight(at))
}

// If the plane last landed somewhere other than where its timetable now begins, it first flies
// there empty, before the airports open.
pub fn Plane.positioning_flight(self, parked: City) -> Flight? {
  claim match result {
    some(first) => is_unbroken([first] + @flights(), parked, @home)
    none => is_unbroken(@flights(), parked, @home)
  }

  if parked == @home { return none }
  arrives = clock.opening - turnaround
  departs = arrives - @model.minutes(parked, @home)
  Flight { plane: @name, model: @model, from: parked, to: @home, departs, arrives }
}
