// All that the player decides: the fleet, its timetable and the fares.
import json { Json }
import ./aircraft { Name }
import ./airports
import ./cities { City, Route }
import ./fares { Level, Levels }
import ./plane { Flight, Plane }

pub data Airline { planes: List<Plane>, levels: Levels = Map() }

pub Airline is Json

pub fn Airline.flights(self) -> List<Flight> { @planes.flat_map(plane => plane.flights()) }

pub fn Airline.plane(self, name: Name) -> Plane? { @planes.first_where(it => it.name == name) }

// Puts the plane in place of the one that has its name, or else adds it.
pub fn Airline.with_plane(self, plane: Plane) -> Airline {
  planes = @without_plane(plane.name).planes + [plane]
  Airline { planes: planes.sorted_by(it => Int(it.name)), levels: @levels }
}

pub fn Airline.without_plane(self, name: Name) -> Airline {
  Airline { planes: @planes.filter(it => it.name != name), levels: @levels }
}

pub fn Airline.with_level(self, route: Route, level: Level) -> Airline {
  var levels = @levels
  levels[route] = level
  Airline { planes: @planes, levels }
}

pub fn Airline.unused_name(self) -> Name? { Name.all.first_where(name => @plane(name) is none) }

pub fn Airline.departures_from(self, city: City) -> Int {
  @planes.sum(plane => plane.stops.count(stop => stop.city == city))
}

pub fn Airline.cities(self) -> List<City> { City.all.filter(city => @departures_from(city) > 0) }

pub fn Airline.gates_at(self, city: City) -> Int {
  airports.gates_needed(airports.stays_at(city, @planes))
}
