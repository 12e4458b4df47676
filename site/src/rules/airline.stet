// All that the player decides: the fleet, its timetable, the waves and the fares.
import json { Json }
import ./aircraft { Name }
import ./airports
import ./cities { City, Route }
import ./clock { Wave }
import ./fares { Level, Levels, level_of }
import ./plane { Flight, Plane }

// The least time between two waves.
pub const wave_gap = 30

pub type Airline {
  pub readonly planes: List<Plane>,
  pub readonly levels: Levels = Map(),
  pub readonly waves: List<Wave> = [],
}
  // The planes are in the order of their names, so no plane is listed twice, with two days to fly.
  // allow(slow-guard): There are eight names, so a longer list fails by its ninth plane.
  claim every later in 0..@planes.size {
    every earlier in 0..later { Int(@planes[earlier].name) < Int(@planes[later].name) }
  }
  // allow(slow-guard): A day has room for 35 waves, so a longer list fails by its 36th.
  claim every later in 0..@waves.size {
    every earlier in 0..later { @waves[earlier] + wave_gap <= @waves[later] }
  }
  // allow(slow-guard): The claims above bound the planes and the waves, and a day bounds its stops.
  claim every plane in @planes { are_among(@waves, plane) }

// Whether the waves that a plane's flights are in are all among these.
fn are_among(waves: [Wave], plane: Plane) -> Bool {
  plane.stops.all(stop => stop.wave is none or waves.any(wave => stop.wave == wave))
}

pub Airline is Json

pub fn Airline.new() -> Airline { Airline { planes: [] } }

pub fn Airline.flights(self) -> List<Flight> {
  // The flights that bear a plane's name are that plane's day, and there are no others.
  claim every plane in @planes {
    result.filter(it => it.plane == plane.name) == plane.flights()
  }

  claim every flight in result {
    any plane in @planes { plane.name == flight.plane }
  }

  claim result == @planes.map(plane => plane.flights()).flat_map(own => own)

  var flights = List<Flight>()
  for at, plane in @planes {
    invariant every i in 0..at {
      flights.filter(it => it.plane == @planes[i].name) == @planes[i].flights()
    }

    invariant every flight in flights {
      any i in 0..at { @planes[i].name == flight.plane }
    }

    own = plane.flights()
    prove flights.filter(it => it.plane == plane.name).is_empty()
    prove own.filter(it => it.plane == plane.name) == own
    prove every i in 0..at { own.filter(it => it.plane == @planes[i].name).is_empty() }
    flights.extend(own)
  }

  flights
}

pub fn Airline.plane(self, name: Name) -> Plane? { @planes.first_where(it => it.name == name) }

// Puts the plane in place of the one that has its name, or else adds it.
pub fn Airline.with_plane(self, plane: Plane) -> Airline {
  require are_among(@waves, plane)
  claim result.planes.has(plane) and identical(result.levels, @levels) and result.waves == @waves
  claim every other: Plane {
    other.name == plane.name or result.planes.has(other) == @planes.has(other)
  }

  planes = @without_plane(plane.name).planes + [plane]
  Airline { ..copy self, planes: planes.sorted_by(it => Int(it.name)) }
}

pub fn Airline.without_plane(self, name: Name) -> Airline {
  claim identical(result.levels, @levels) and result.waves == @waves
  claim every other: Plane {
    result.planes.has(other) == (@planes.has(other) and other.name != name)
  }

  Airline { ..copy self, planes: @planes.filter(it => it.name != name) }
}

pub fn Airline.with_level(self, route: Route, level: Level) -> Airline {
  claim result.planes == @planes
    and result.waves == @waves
    and level_of(result.levels, route) == level
  claim every other: Route {
    other == route or level_of(result.levels, other) == level_of(@levels, other)
  }

  var levels = @levels
  levels[route] = level
  Airline { ..self, levels }
}

pub fn Airline.has_room_for(self, wave: Wave) -> Bool {
  @waves.all(other => (other - wave).abs() >= wave_gap)
}

// It's none if another wave is too near.
pub fn Airline.with_wave(self, wave: Wave) -> Airline? {
  claim (result is none) == any other in @waves { other - 30 < wave < other + 30 }
  claim if result is some(it) {
    it.planes == @planes
      and identical(it.levels, @levels)
      and every other: Wave { it.waves.has(other) == (other == wave or @waves.has(other)) }
  }

  if not @has_room_for(wave) { return none }
  Airline { ..self, waves: (@waves + [wave]).sorted() }
}

pub fn Airline.without_wave(self, wave: Wave) -> Airline {
  claim result.flies_as(self)
  claim every other: Wave {
    result.waves.has(other) == (other != wave and @waves.has(other))
  }

  Airline {
    ..self,
    planes: @planes.map(plane => plane.without_wave(wave)),
    waves: @waves.filter(other => other != wave),
  }
}

// The same planes with the same flights and fares, in whatever waves.
pub spec fn Airline.flies_as(self, other: Airline) -> Bool {
  identical(@levels, other.levels)
    and @planes.size == other.planes.size
    and every at, plane in @planes { plane.flies_as(other.planes[at]) }
}

// Whether she's in the fleet, with whatever flights. Another model with her name is another plane.
pub fn Airline.includes(self, plane: Plane) -> Bool {
  @planes.any(it => it.name == plane.name and it.model == plane.model)
}

// Where a plane last landed. It's none for a new plane, which is delivered to its first stop.
pub fn Airline.parked(self, plane: Plane) -> City? {
  claim (result is not none) == @includes(plane)

  @planes.first_where(it => it.name == plane.name and it.model == plane.model)?.home
}

// A plane with no flights has no reason to move, so it stays where `owned` left it.
pub fn Airline.with_idle_parked(self, owned: Airline) -> Airline {
  claim identical(result.levels, @levels) and result.planes.size == @planes.size
  claim result.waves == @waves
  claim every at, plane in @planes {
    after = result.planes[at]
    after.name == plane.name and after.model == plane.model and after.stops == plane.stops
  }

  planes = @planes.map(plane => match owned.parked(plane) {
    some(city) if plane.stops.is_empty() => Plane(plane.name, plane.model, city)
    else => plane
  })

  Airline { ..self, planes }
}

pub fn Airline.departures_from(self, city: City) -> Int {
  @planes.sum(plane => plane.stops.count(stop => stop.city == city))
}

pub fn Airline.cities(self) -> List<City> { City.all.filter(city => @departures_from(city) > 0) }

pub fn Airline.gates_at(self, city: City) -> Int {
  airports.gates_needed(airports.stays_at(city, @planes))
}
