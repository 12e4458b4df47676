// The round trips that a city's panel offers, including those that go out and come back in waves.
import ./airline { Airline }
import ./cities { City, hub }
import ./clock { Wave }
import ./day
import ./plane { Plane, Stop, departure_for, turnaround }
import ./scheduling { Trip }
import ./travelers { Traveler }

// A trip, with the profit and the number of journeys sold that are forecast once it's added.
pub data Prospect { trip: Trip, profit: Int, journeys: Int }

// The best comes first. Ties are in the fleet's order, and then by when the trip goes out.
pub fn prospects(plan: Airline, from: City, to: City, crowd: [Traveler]) -> List<Prospect> {
  var found = List<Prospect>()
  for plane in plan.planes {
    var trips = if from == hub { in_waves(plane, plan.waves, to) } else { List<Trip>() }
    if scheduling.round_trip(plane, from, to) is some(loose) { trips.push(loose) }
    for trip in trips.sorted_by(it => it.plane.stops[it.at].leaves) {
      forecast = day.fly(plan.with_plane(trip.plane), crowd)
      found.push(Prospect { trip, profit: forecast.profit(), journeys: forecast.journeys_sold() })
    }
  }

  found.sorted_by(prospect => -prospect.profit)
}

// The trips from the hub whose two flights are both in waves, and which move no other flight.
pub fn in_waves(plane: Plane, waves: [Wave], to: City) -> List<Trip> {
  claim every trip in result {
    every stop in plane.stops { trip.plane.stops.has(stop) }
  }

  var trips = waves.filter_map(wave => day_trip(plane, waves, to, wave))
  if night_away(plane, waves, to) is some(night) { trips.push(night) }
  trips
}

// Leaves with the wave `out`, and returns for the first that it can make.
fn day_trip(plane: Plane, waves: [Wave], to: City, out: Wave) -> Trip? {
  at = plane.stops.count(stop => stop.leaves < out)
  if not plane.stops.is_empty() and (plane.stops.get(at)?.city else plane.home) != hub {
    return none
  }

  back = try first_return(plane, waves, to, out + plane.model.minutes(hub, to) + turnaround)
  stops = plane.stops[..at] + [Stop { city: hub, leaves: out, wave: out }, back] + plane.stops[at..]
  Trip { plane: try plane.with_stops(stops), at, moved: 0 }
}

fn night_away(plane: Plane, waves: [Wave], to: City) -> Trip? {
  if not plane.stops.is_empty() and plane.home != hub { return none }
  out = try waves.last_where(wave => wave + plane.model.minutes(hub, to) <= clock.curfew)
  back = try first_return(plane, waves, to, clock.opening)
  stops = [back] + plane.stops + [Stop { city: hub, leaves: out, wave: out }]
  Trip { plane: try plane.with_stops(stops), at: stops.size - 1, moved: 0 }
}

// The flight to the hub for the first wave that the plane can make, if it's `ready` to leave then.
fn first_return(plane: Plane, waves: [Wave], from: City, ready: Int) -> Stop? {
  for wave in waves {
    leaves = try departure_for(wave, plane.model, from, hub)
    if leaves >= ready { return Stop { city: from, leaves, wave } }
  }

  none
}
