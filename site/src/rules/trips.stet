// Round trips: what one is, how it's put into a plane's day, and which a city's panel offers.
import ./airline { Airline }
import ./cities { City, hub }
import ./clock { Wave }
import ./day
import ./plane { Flight, Plane, Stop, city_after, departure_for, turnaround }
import ./scheduling
import ./travelers { Traveler }

// Two flights of a plane's day, by their places in it.
pub type RoundTrip { pub readonly plane: Plane, pub readonly out: Size, pub readonly back: Size }
  claim @out < @plane.stops.size
    and @back == if @out + 1 < @plane.stops.size { @out + 1 } else { 0 }
  claim @out != @back and city_after(@plane.stops, @back) == @plane.stops[@out].city

// The trip that the flight at `at` is half of, if any.
pub fn trip_of(plane: Plane, at: Size) -> RoundTrip? {
  turn = try scheduling.turning_stop(plane, at)

  // A day of two flights is the same trip whichever is picked, even if neither leaves the hub.
  back = if plane.stops.size == 2 and plane.stops[1].city != hub { 1 } else { turn }
  RoundTrip { plane, out: if back == 0 { plane.stops.size - 1 } else { back - 1 }, back }
}

// A night away leaves with the day's last flight, and is back with its first.
pub fn RoundTrip.is_overnight(self) -> Bool { @back < @out }

pub fn RoundTrip.leaves(self) -> Int { @plane.stops[@out].leaves }
pub fn RoundTrip.returns(self) -> Int { @plane.flight(@back).arrives }

// Whether a flight is in the air after the trip leaves and before it's back.
pub fn RoundTrip.overlaps(self, flight: Flight) -> Bool {
  (is_after, is_before) = (flight.arrives > @leaves(), flight.departs < @returns())
  if @is_overnight() { is_after or is_before } else { is_after and is_before }
}

// These two divide the plane's stops between them, and each has them in the order of her day.
pub fn RoundTrip.own_stops(self) -> List<Stop> {
  [@plane.stops[min(@out, @back)], @plane.stops[max(@out, @back)]]
}

pub fn RoundTrip.other_stops(self) -> List<Stop> {
  stops = @plane.stops
  if @is_overnight() { copy stops[1..@out] } else { stops[..@out] + stops[@back + 1..] }
}

// How many flights had to make room, if this is the plane `before` she had the trip. Each is
// compared with itself, since it may be pushed to the time that another had.
pub fn RoundTrip.flights_moved(self, before: Plane) -> Int {
  var moved = 0
  for at, stop in @other_stops() {
    if stop.leaves != before.stops[at].leaves { moved += 1 }
  }

  moved
}

// Where a trip goes in a day: after so many of its flights, or around them all as a night away.
pub type Place = after(Size) | overnight

// Whether the plane is waiting in this city then. One with nothing to do can start anywhere.
pub fn can_start(plane: Plane, place: Place, city: City) -> Bool {
  plane.stops.is_empty()
    or city == match place {
      :after(earlier) => plane.stops.get(earlier)?.city else plane.home
      :overnight => plane.home
    }
}

// Puts a trip into a plane's day. It's none if she isn't where it starts, or if it doesn't fit.
// Unless it `may_retime`, every flight has to fit at the time that it has.
pub fn added(plane: Plane, place: Place, out: Stop, back: Stop, may_retime: Bool) -> RoundTrip? {
  if not can_start(plane, place, out.city) { return none }
  (stops, out_at, back_at): (List<Stop>, Size, Size) = match place {
    :after(at) => (plane.stops[..at] + [out, back] + plane.stops[at..], at, at + 1)
    :overnight => ([back] + plane.stops + [out], plane.stops.size + 1, 0)
  }

  busier = if may_retime { scheduling.fitted(plane, stops) } else { plane.with_stops(stops) }
  RoundTrip { plane: try busier, out: out_at, back: back_at }
}

// A trip that's in no wave, at the first place where it moves the fewest flights. It's none if the
// plane is never at `from`, or has no time.
pub fn loose(plane: Plane, from: City, to: City) -> RoundTrip? {
  (out, back) =
    (Stop { city: from, leaves: clock.opening }, Stop { city: to, leaves: clock.opening })
  var found = List<RoundTrip>()
  for at in 0..=plane.stops.size {
    if added(plane, :after(at), out, back, may_retime: true) is some(trip) { found.push(trip) }
  }

  found.min_by(trip => trip.flights_moved(plane))
}

// The trips from the hub whose two flights are both in waves, and which move no other flight.
pub fn in_waves(plane: Plane, waves: [Wave], to: City) -> List<RoundTrip> {
  claim every trip in result {
    every stop in plane.stops { trip.plane.stops.has(stop) }
  }

  var trips = waves.filter_map(wave => day_trip(plane, waves, to, wave))
  if night_away(plane, waves, to) is some(night) { trips.push(night) }
  trips
}

// Leaves with the wave `out`, and returns for the first that it can make.
fn day_trip(plane: Plane, waves: [Wave], to: City, out: Wave) -> RoundTrip? {
  earlier = plane.stops.count(stop => stop.leaves < out)
  back = try first_return(plane, waves, to, out + plane.model.minutes(hub, to) + turnaround)
  added(plane, :after(earlier), Stop { city: hub, leaves: out, wave: out }, back, may_retime: false)
}

fn night_away(plane: Plane, waves: [Wave], to: City) -> RoundTrip? {
  out = try waves.last_where(wave => wave + plane.model.minutes(hub, to) <= clock.curfew)
  back = try first_return(plane, waves, to, clock.opening)
  added(plane, :overnight, Stop { city: hub, leaves: out, wave: out }, back, may_retime: false)
}

// The flight to the hub for the first wave that the plane can make, if it's `ready` to leave then.
fn first_return(plane: Plane, waves: [Wave], from: City, ready: Int) -> Stop? {
  for wave in waves {
    leaves = try departure_for(wave, plane.model, from, hub)
    if leaves >= ready { return Stop { city: from, leaves, wave } }
  }

  none
}

// A trip, with the number of other flights that it moves, and the profit and the number of journeys
// sold that are forecast once it's added.
pub data Prospect { trip: RoundTrip, moved: Int, profit: Int, journeys: Int }

// The best comes first. Ties are in the fleet's order, and then by when the trip goes out.
pub fn prospects(plan: Airline, from: City, to: City, crowd: [Traveler]) -> List<Prospect> {
  var found = List<Prospect>()
  for plane in plan.planes {
    var trips = if from == hub { in_waves(plane, plan.waves, to) } else { List<RoundTrip>() }
    if loose(plane, from, to) is some(trip) { trips.push(trip) }
    for trip in trips.sorted_by(it => it.leaves()) {
      forecast = day.fly(plan.with_plane(trip.plane), crowd)
      moved = trip.flights_moved(plane)
      found.push(Prospect {
        trip,
        moved,
        profit: forecast.profit(),
        journeys: forecast.journeys_sold(),
      })
    }
  }

  found.sorted_by(prospect => -prospect.profit)
}
