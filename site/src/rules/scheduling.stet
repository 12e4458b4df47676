// The changes that a player can make to the flights in a plane's day. Each proposes a list of
// stops, and `Plane.with_stops` decides whether that can be flown. New flights are added in
// trips.stet.
import ./aircraft { Model }
import ./cities
import ./clock { Minute, Wave }
import ./itineraries { NearMiss }
import ./plane { Flight, Plane, Stop, city_after, departure_for, turnaround }

// How long after leaving this stop the plane could leave the next.
fn busy_minutes(model: Model, stops: [Stop], at: Size) -> Int {
  model.minutes(stops[at].city, city_after(stops, at)) + turnaround
}

// The earliest that the plane could leave the stop at `at`, given the one before.
fn earliest(model: Model, stops: [Stop], at: Size) -> Minute {
  if at == 0 { return clock.opening }
  min(stops[at - 1].leaves + busy_minutes(model, stops, at - 1), clock.midnight)
}

// The latest that it could leave, given the one after.
fn latest(model: Model, stops: [Stop], at: Size) -> Minute {
  next = stops.get(at + 1)?.leaves else (clock.curfew + turnaround)
  max(next - busy_minutes(model, stops, at), 0)
}

// Makes the stops fit if it can. It puts the flights that are in waves on their times, and delays
// the loose ones that come too soon. Then it brings forward any that would run into a flight in a
// wave, or past the curfew.
pub fn fitted(plane: Plane, take stops: List<Stop>) -> Plane? {
  claim if result is some(it) {
    it.name == plane.name and it.model == plane.model and is_same_tour(it.stops, old stops)
  }

  claim if result is some(it) { has_same_waves(it.stops, old stops) }

  for at in 0..stops.size {
    stops[at].leaves = match stops[at].wave {
      some(wave) => try departure_for(wave, plane.model, stops[at].city, city_after(stops, at))
      none => max(stops[at].leaves, earliest(plane.model, stops, at))
    }
  }

  bring_forward(plane.model, edit stops, stops.size)
  plane.with_stops(stops)
}

// The same cities in the same order, at whatever times.
spec fn is_same_tour(stops: [Stop], others: [Stop]) -> Bool {
  stops.size == others.size and every at in 0..stops.size { stops[at].city == others[at].city }
}

spec fn has_same_waves(stops: [Stop], others: [Stop]) -> Bool {
  stops.size == others.size and every at in 0..stops.size { stops[at].wave == others[at].wave }
}

fn bring_forward(model: Model, edit stops: List<Stop>, before: Size) {
  for at in reverse 0..before {
    if stops[at].wave is not none { continue }
    stops[at].leaves = min(stops[at].leaves, latest(model, stops, at))
  }
}

// Moves a loose flight as near to `wanted` as the day allows, and pushes other loose ones out of
// its way.
pub fn retimed(plane: Plane, at: Size, wanted: Int) -> Plane {
  require plane.stops[at].wave is none
  claim result.name == plane.name
    and result.model == plane.model
    and is_same_tour(result.stops, plane.stops)

  // It pushes no flight that's in a wave.
  claim has_same_waves(result.stops, plane.stops)
  claim every other, stop in plane.stops { stop.wave is none or result.stops[other] == stop }

  var stops = plane.stops
  stops[at].leaves = wanted.clamp(clock.opening, clock.curfew)
  bring_forward(plane.model, edit stops, at)
  fitted(plane, stops) else panic("these flights fitted in a day before")
}

pub fn moved(plane: Plane, at: Size, minutes: Int) -> Plane {
  retimed(plane, at, plane.stops[at].leaves + minutes)
}

// Of the other planes' `flights` that the one at `at` just misses, the nearest, so long as its day
// lets it wait that long.
pub fn can_wait_for(plane: Plane, at: Size, flights: [Flight]) -> NearMiss? {
  // A flight in a wave can't wait without the rest, and they might push the one that it waits for.
  if plane.stops[at].wave is not none { return none }

  flight = plane.flight(at)
  miss = try itineraries.near_misses(flights)
    .filter(it => it.onward == flight and it.inbound.plane != plane.name)
    .min_by(it => it.minutes_short)
  delayed = moved(plane, at, miss.minutes_short).flight(at)
  if delayed.departs == flight.departs + miss.minutes_short { miss } else { none }
}

// Puts a flight in a wave, in place of any other. It's none if the flight isn't to or from the hub,
// or if the plane's other flights can't fit around it.
pub fn joined(plane: Plane, at: Size, wave: Wave) -> Plane? {
  claim if result is some(it) {
    is_same_tour(it.stops, plane.stops)
      and it.stops[at].wave == wave
      and every other, stop in plane.stops {
        other == at
          or (it.stops[other].wave == stop.wave and (stop.wave is none or it.stops[other] == stop))
      }
  }

  var stops = plane.stops
  stops[at].wave = wave
  fitted(plane, stops)
}

pub fn loosened(plane: Plane, at: Size) -> Plane {
  claim result.flies_as(plane)
  claim every other, stop in plane.stops {
    result.stops[other].wave == if other == at { none } else { stop.wave }
  }

  var stops = plane.stops
  stops[at].wave = none
  plane.with_stops(stops) else panic("nothing has moved")
}

// Retimes the flights of one wave for another time. It's none if the plane can't fly that.
pub fn with_wave_moved(plane: Plane, from: Wave, to: Wave) -> Plane? {
  claim if result is some(it) {
    is_same_tour(it.stops, plane.stops) and every at, stop in plane.stops {
      it.stops[at].wave == if stop.wave == from { some(to) } else { stop.wave }
    }
  }

  fitted(plane, plane.stops.map(it => if it.wave == from { Stop { ..it, wave: to } } else { it }))
}

// Leaves out a stop, so that the plane flies straight on to the next. If it only went there and
// back, both flights go. Otherwise the flight that now lands somewhere else becomes loose.
pub fn without_stop(plane: Plane, at: Size) -> Plane? {
  previous = (at + plane.stops.size - 1) % plane.stops.size
  var stops = List<Stop>()
  for index, stop in plane.stops {
    if index == at or (index == previous and turns_back_at(plane, at)) { continue }
    stops.push(if index == previous { Stop { ..stop, wave: none } } else { stop })
  }

  fitted(plane, stops)
}

// Cancels the flight at `at` along with its other half. It's none if the flight isn't half of a
// round trip.
pub fn without_round_trip(plane: Plane, at: Size) -> Plane? {
  without_stop(plane, try turning_stop(plane, at))
}

// The stop where the round trip of the flight at `at` turns back. A flight that could be half of
// either of two goes with the trip that leaves the hub and returns.
pub fn turning_stop(plane: Plane, at: Size) -> Size? {
  ends = [(at + 1) % plane.stops.size, at].filter(stop => turns_back_at(plane, stop))
  ends.min_by(stop => plane.stops[stop].city == cities.hub)
}

// Whether the plane goes from this stop straight back to where it came from.
fn turns_back_at(plane: Plane, at: Size) -> Bool {
  plane.stops[(at + plane.stops.size - 1) % plane.stops.size].city == city_after(plane.stops, at)
}

// Moves the day's first flight to its end, so that the plane sleeps at its second stop.
pub fn first_flight_last(plane: Plane) -> Plane? {
  first = try plane.stops.first()
  fitted(plane, plane.stops[1..] + [Stop { city: first.city, leaves: clock.opening, wave: none }])
}

// Moves the day's last flight to its start, so that the plane sleeps at its last stop.
pub fn last_flight_first(plane: Plane) -> Plane? {
  last = try plane.stops.last()
  fitted(
    plane,
    [Stop { city: last.city, leaves: clock.opening, wave: none }]
      + plane.stops[..plane.stops.size - 1],
  )
}

pub fn with_model(plane: Plane, model: Model) -> Plane? {
  claim if result is some(it) {
    it.name == plane.name and it.model == model and is_same_tour(it.stops, plane.stops)
  }

  claim if result is some(it) { has_same_waves(it.stops, plane.stops) }

  fitted(Plane(plane.name, model, plane.home), plane.stops)
}
