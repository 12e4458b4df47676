// Handing a round trip from one plane to another, which changes who flies and never where.
import ./aircraft { Model, Name }
import ./airline { Airline }
import ./cities { City, hub }
import ./plane { Flight, Plane }
import ./scheduling

// What can be done with a trip and another plane, going by her flights while it's away.
pub type Choice = give(Outcome) | swap(Outcome) | busy

// `at` is the picked flight's place in its new plane's day.
pub type Outcome = fits(plan: Airline, at: Size) | refused(Misfit)

// Why a plane can't fly a trip. `starts` is the city that she'd have to be in.
pub type Misfit = elsewhere(Name, starts: City) | too_slow(Name, Model) | no_room(Name)

// Two flights of a plane's day, by their places in it.
data RoundTrip { plane: Plane, out: Size, back: Size }

// A night away leaves with the day's last flight, and is back with its first.
fn RoundTrip.is_overnight(self) -> Bool { @back < @out }

fn RoundTrip.leaves(self) -> Int { @plane.stops[@out].leaves }
fn RoundTrip.returns(self) -> Int { @plane.flight(@back).arrives }

// Whether a flight is in the air after the trip leaves and before it's back.
fn RoundTrip.overlaps(self, flight: Flight) -> Bool {
  (is_after, is_before) = (flight.arrives > @leaves(), flight.departs < @returns())
  if @is_overnight() { is_after or is_before } else { is_after and is_before }
}

// The plane with all its other flights, at the same times.
fn RoundTrip.rest(self) -> Plane {
  stops = @plane.stops
  others = if @is_overnight() { copy stops[1..@out] } else { stops[..@out] + stops[@back + 1..] }
  @plane.with_stops(others) else panic("it waits where the trip would have ended")
}

fn trip_of(plane: Plane, at: Size) -> RoundTrip? {
  turn = try scheduling.turning_stop(plane, at)

  // A day of two flights is the same trip whichever is picked, even if neither leaves the hub.
  back = if plane.stops.size == 2 and plane.stops[1].city != hub { 1 } else { turn }
  RoundTrip { plane, out: if back == 0 { plane.stops.size - 1 } else { back - 1 }, back }
}

// What `taker` can do about the trip of the flight at `at` in `giver`'s day. It's none if that
// flight has no trip.
pub fn choice(plan: Airline, giver: Plane, at: Size, taker: Plane) -> Choice? {
  trip = try trip_of(giver, at)
  in_the_air = List
    .filled_by(taker.stops.size, other => other)
    .filter(other => trip.overlaps(taker.flight(other)))
  if in_the_air.is_empty() {
    return :give(given(plan, trip, at, taker) catch misfit { :refused(misfit) })
  }

  hers = in_the_air
      .filter_map(other => trip_of(taker, other))
      .first_where(it => in_the_air.all(other => other == it.out or other == it.back))
    else return :busy
  :swap(swapped(plan, trip, at, hers) catch misfit { :refused(misfit) })
}

fn given(plan: Airline, trip: RoundTrip, at: Size, taker: Plane) -> Outcome {
  taken = added(trip, taker, taker.stops.count(stop => stop.leaves < trip.leaves()))
  :fits(
    plan.with_plane(trip.rest()).with_plane(taken.plane),
    if at == trip.out { taken.out } else { taken.back },
  )
}

fn swapped(plan: Airline, trip: RoundTrip, at: Size, hers: RoundTrip) -> Outcome {
  taken = in_place_of(hers, trip)
  :fits(
    plan.with_plane(in_place_of(trip, hers).plane).with_plane(taken.plane),
    if at == trip.out { taken.out } else { taken.back },
  )
}

// A night away has a place at each end of the day, so a trip takes the one that it overlaps.
fn in_place_of(own: RoundTrip, trip: RoundTrip) -> RoundTrip {
  rest = own.rest()
  earlier = if not own.is_overnight() {
    own.out
  } else if trip.leaves() < own.returns() {
    0
  } else {
    rest.stops.size
  }

  added(trip, rest, earlier)
}

// The trip as part of another plane's day, which has `earlier` flights before it. A night away goes
// around them all.
fn added(trip: RoundTrip, plane: Plane, earlier: Size) -> RoundTrip {
  (out, back) = (trip.plane.stops[trip.out], trip.plane.stops[trip.back])
  (alone, stops, waits_at) = if trip.is_overnight() {
    ([back, out], [back] + plane.stops + [out], plane.home)
  } else {
    (
      [out, back],
      plane.stops[..earlier] + [out, back] + plane.stops[earlier..],
      plane.stops.get(earlier)?.city else plane.home,
    )
  }

  // A plane with nothing else to do can start anywhere.
  if not plane.stops.is_empty() and waits_at != out.city {
    fail Misfit.elsewhere(plane.name, out.city)
  }

  if scheduling.fitted(plane, alone) is none { fail Misfit.too_slow(plane.name, plane.model) }
  busier = scheduling.fitted(plane, stops) else fail Misfit.no_room(plane.name)
  if trip.is_overnight() {
    RoundTrip { plane: busier, out: stops.size - 1, back: 0 }
  } else {
    RoundTrip { plane: busier, out: earlier, back: earlier + 1 }
  }
}
