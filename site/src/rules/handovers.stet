// Handing a round trip from one plane to another, which changes who flies and never where.
import ./aircraft { Model, Name }
import ./airline { Airline }
import ./cities { City }
import ./clock { Wave }
import ./plane { Plane, city_after }
import ./scheduling
import ./trips { Place, RoundTrip, trip_of }

// What can be done with a trip and another plane, going by her flights while it's away.
pub type Choice = give(Outcome) | swap(Outcome) | busy

// `at` is the picked flight's place in its new plane's day.
pub type Outcome = fits(plan: Airline, at: Size) | refused(Misfit)

// Why a plane can't fly a trip. `starts` is the city that she'd have to be in.
pub type Misfit = elsewhere(Name, starts: City) | too_slow(Name, Model) | no_room(Name)

// Where a flight goes and the wave that it's in, whoever flies it.
spec data Hop { from: City, to: City, wave: Wave? }

spec fn hop(plane: Plane, at: Size) -> Hop {
  Hop { from: plane.stops[at].city, to: city_after(plane.stops, at), wave: plane.stops[at].wave }
}

spec fn hops(plane: Plane) -> [Hop] { range_list(0, plane.stops.size).map(at => hop(plane, at)) }

spec fn trip_hops(trip: RoundTrip) -> [Hop] {
  [hop(trip.plane, trip.out), hop(trip.plane, trip.back)]
}

// The trip's plane with all its other flights, at the same times.
fn without(trip: RoundTrip) -> Plane {
  claim result.name == trip.plane.name and result.model == trip.plane.model
  claim every it: Hop {
    hops(trip.plane).count_of(it) == hops(result).count_of(it) + trip_hops(trip).count_of(it)
  }

  lighter =
    trip.plane.with_stops(trip.other_stops()) else panic("it waits where the trip would have ended")
  proof has_these_hops(trip, lighter)
  lighter
}

// What `taker` can do about the trip of the flight at `at` in `giver`'s day. It's none if that
// flight has no trip.
pub fn choice(plan: Airline, giver: Plane, at: Size, taker: Plane) -> Choice? {
  require plan.planes.has(giver), plan.planes.has(taker), giver.name != taker.name
  require at < giver.stops.size
  claim match result {
    some(:give(outcome)) | some(:swap(outcome)) =>
      only_changes_who_flies(plan, giver, at, taker, outcome)
    else => true
  }

  trip = try trip_of(giver, at)
  in_the_air = List
    .filled_by(taker.stops.size, other => other)
    .filter(other => trip.overlaps(taker.flight(other)))
  if in_the_air.is_empty() {
    return :give(given(plan, trip, at, taker) catch misfit { :refused(misfit) })
  }

  hers = in_the_air
      .filter_map(other => trip_of(taker, other))
      .first_where(it => in_the_air.all(other => other == it.out or other == it.back))
    else return :busy
  :swap(swapped(plan, trip, at, hers) catch misfit { :refused(misfit) })
}

// The two planes have the same flights between them, the picked one is the taker's, and the rest of
// the plan is as it was.
spec fn only_changes_who_flies(
  plan: Airline,
  giver: Plane,
  at: Size,
  taker: Plane,
  outcome: Outcome,
) -> Bool {
  :fits(after, new_at) = outcome else return true
  (some(one), some(other)) = (after.plane(giver.name), after.plane(taker.name)) else return false
  (one.model, other.model) == (giver.model, taker.model)
    and new_at < other.stops.size
    and hop(other, new_at) == hop(giver, at)
    and after.waves == plan.waves
    and identical(after.levels, plan.levels)
    and (every third: Plane {
      third.name == giver.name
        or third.name == taker.name
        or after.planes.has(third) == plan.planes.has(third)
    })
    and every it: Hop {
      hops(one).count_of(it) + hops(other).count_of(it)
        == hops(giver).count_of(it) + hops(taker).count_of(it)
    }
}

fn given(plan: Airline, trip: RoundTrip, at: Size, taker: Plane) -> Outcome {
  taken = taken_by(taker, trip, taker.stops.count(stop => stop.leaves < trip.leaves()))
  handed_over(plan.with_plane(without(trip)), taken, at == trip.out)
}

fn swapped(plan: Airline, trip: RoundTrip, at: Size, hers: RoundTrip) -> Outcome {
  taken = in_place_of(hers, trip)
  handed_over(plan.with_plane(in_place_of(trip, hers).plane), taken, at == trip.out)
}

// `plan` already has the giver's new day.
fn handed_over(plan: Airline, taken: RoundTrip, is_out_picked: Bool) -> Outcome {
  :fits(plan.with_plane(taken.plane), if is_out_picked { taken.out } else { taken.back })
}

// A night away has a place at each end of the day, so a trip takes the one that it overlaps.
fn in_place_of(own: RoundTrip, trip: RoundTrip) -> RoundTrip {
  rest = without(own)
  earlier = if not own.is_overnight() {
    own.out
  } else if trip.leaves() < own.returns() {
    0
  } else {
    rest.stops.size
  }

  taken_by(rest, trip, earlier)
}

// The trip as part of another plane's day, which has `earlier` flights before it. A night away goes
// around them all.
fn taken_by(plane: Plane, trip: RoundTrip, earlier: Size) -> RoundTrip {
  require earlier <= plane.stops.size
  claim if succeeds {
    result.plane.name == plane.name
      and result.plane.model == plane.model
      and trip_hops(result) == trip_hops(trip)
  }

  claim if succeeds {
    every it: Hop {
      hops(result.plane).count_of(it) == hops(plane).count_of(it) + trip_hops(trip).count_of(it)
    }
  }

  (out, back) = (trip.plane.stops[trip.out], trip.plane.stops[trip.back])
  place: Place = if trip.is_overnight() { :overnight } else { :after(earlier) }
  if not trips.can_start(plane, place, out.city) { fail Misfit.elsewhere(plane.name, out.city) }
  if scheduling.fitted(plane, trip.own_stops()) is none {
    fail Misfit.too_slow(plane.name, plane.model)
  }

  taken =
    trips.added(plane, place, out, back, may_retime: true) else fail Misfit.no_room(plane.name)
  proof has_these_hops(taken, plane)
  taken
}

// A day's flights are those of one of its trips, and those of the day that leaves out its stops.
proof fn has_these_hops(trip: RoundTrip, rest: Plane) {
  require trip.plane.stops.size == rest.stops.size + 2
  require every at, stop in rest.stops {
    same = trip.plane.stops[
      if trip.is_overnight() { at + 1 } else if at < trip.out { at } else { at + 2 }
    ]
    stop.city == same.city and stop.wave == same.wave
  }

  claim every it: Hop {
    hops(trip.plane).count_of(it) == hops(rest).count_of(it) + trip_hops(trip).count_of(it)
  }

  (out, back) = (hop(trip.plane, trip.out), hop(trip.plane, trip.back))
  if trip.is_overnight() {
    prove every at in 0..rest.stops.size { hop(rest, at) == hop(trip.plane, at + 1) }
    prove hops(trip.plane) == [back] + hops(rest) + [out]
  } else {
    prove every at in 0..trip.out { hop(rest, at) == hop(trip.plane, at) }
    prove every at in trip.out..rest.stops.size { hop(rest, at) == hop(trip.plane, at + 2) }
    prove hops(trip.plane) == hops(rest)[..trip.out] + [out, back] + hops(rest)[trip.out..]
    prove hops(rest) == hops(rest)[..trip.out] + hops(rest)[trip.out..]
  }
}
