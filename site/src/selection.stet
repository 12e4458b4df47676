// What the player is looking at. None of it is saved.
import ./rules/aircraft { Name }
import ./rules/cities { City }
import ./rules/plane { Flight, Plane }
import ./session

// A flight of the plan, with its plane and its place in that plane's day.
pub data Pick { plane: Plane, at: Size, flight: Flight }

pub table Topic | title: Str {
  city          | "City"
  fleet         | "Fleet"
}

pub var topic = Topic.city
pub var city = City.corvane

var flight_place: (Name, Size)? = none

pub live pick = find_pick()

fn find_pick() -> Pick? {
  (name, at) = try @flight_place
  found = try session.plan.plane(name)
  Pick { flight: try found.flights().get(at), plane: found, at }
}

pub fn pick_flight(name: Name, at: Size) { @flight_place = (name, at) }
pub fn drop_flight() { @flight_place = none }

pub fn pick_city(picked: City) {
  @city = picked
  @topic = :city
}

pub fn open(wanted: Topic) { @topic = wanted }
