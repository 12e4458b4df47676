// Airlines that are built from a seed or from generated values, for tests to try many.
import random
import ./aircraft { Model, Name }
import ./airline { Airline }
import ./cities { City, Route }
import ./clock { Wave }
import ./plane { Plane, Stop }
import ./scheduling
import ./trips

// Builds an airline from generated values, by adding round trips and moving them about.
pub fn generated_airline(wanted: [(Name, Model, City, City, u8)]) -> Airline {
  var built = Airline()
  for (name, model, from, to, delay) in wanted {
    idle = built.plane(name) else Plane(name, model, from)
    trip = trips.loose(idle, from, to) else trips.loose(idle, idle.home, to) else continue
    built =
      built.with_plane(scheduling.retimed(trip.plane, trip.out, clock.opening + 4 * Int(delay)))
  }

  built
}

// Three Pipits that each fly two round trips from Halfway, near enough in time for many to meet.
pub fn small_hub(seed: Int) -> Airline {
  var rng = random.new(seed), built = Airline()
  for name in Name.all[..3] {
    var busy = Plane(name, :pipit, :halfway)
    for _ in 0..2 {
      to = City.all[rng.between(1, cities.city_count - 1)]
      busy = (trips.loose(busy, :halfway, to) else panic("two trips fit")).plane
    }

    built = built.with_plane(scheduling.moved(busy, rng.below(4), clock.step * rng.below(12)))
  }

  built
}

// Planes of any model that wander from city to city, at any fares. Nobody changes twice in an
// airline with one hub, so it takes one like this to try journeys of three legs.
pub fn roving_airline(seed: Int) -> Airline {
  var rng = random.new(seed), built = Airline()
  for name in Name.all[..5] {
    idle = Plane(name, Model.all[rng.below(Model.all.size)], :halfway)
    var stops = List<Stop>()
    for leaves in clock.opening + clock.step * rng.below(12)..clock.curfew by 20 {
      stop = Stop { city: City.all[rng.below(cities.city_count)], leaves }
      if stops.is_empty() or idle.with_stops(stops + [stop]) is not none { stops.push(stop) }
    }

    rover = idle.with_stops(stops) else panic("each stop was tried")
    built = built.with_plane(rover)
    for flight in rover.flights() {
      built = built.with_level(Route(flight.from, flight.to), 60 + 10 * rng.below(11))
    }
  }

  built
}

// The same airline with up to eight waves, which some of its flights have joined.
pub fn with_random_waves(plan: Airline, seed: Int) -> Airline {
  var rng = random.new(seed), built = plan
  for _ in 0..8 {
    time = Wave(clock.opening + clock.step * rng.below(205))
    built = built.with_wave(time) else continue
    for plane in copy built.planes {
      if plane.stops.is_empty() { continue }
      for _ in 0..3 {
        at = rng.below(plane.stops.size)
        if scheduling.joined(built.plane(plane.name) else plane, at, time) is some(changed) {
          built = built.with_plane(changed)
        }
      }
    }
  }

  built
}

// A small hub for an even seed, and an airline with no hub for an odd one, with waves either way.
pub fn any_airline(seed: u32) -> Airline {
  with_random_waves(if seed % 2 == 0 { small_hub(seed) } else { roving_airline(seed) }, seed)
}

test "the generated airlines have plenty of flights in waves, and plenty that are loose" {
  stops = [u32(0), 1, 2, 3].flat_map(seed => any_airline(seed).planes.flat_map(it => it.stops))
  expect stops.count(it => it.wave is not none) >= 15 and stops.count(it => it.wave is none) >= 15
}
