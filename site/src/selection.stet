// What the player is looking at. None of it is saved.
import ./rules/airline { Airline }
import ./rules/cities { City, Route }
import ./rules/clock { Wave }
import ./rules/plane { Flight, Plane }
import ./rules/waves { Piece }
import ./session

// A flight of the plan, with its plane and its place in that plane's day.
pub data Pick { plane: Plane, at: Size, flight: Flight }

pub table Topic | title: Str {
  city          | "City"
  routes        | "Routes"
  journeys      | "Journeys"
  fleet         | "Fleet"
  books         | "Books"
}

pub var topic = Topic.city
pub var city = City.corvane
pub var journey = (City.aldermouth, City.brinsea)

// The flight or the wave that's picked on the timetable.
pub var piece: Piece? = none

pub live pick = find_pick()

pub live wave: Wave? = if @piece is some(:wave(at)) {
  session.plan_with_drag.waves.get(at)
} else {
  none
}

pub live wave_flights = @wave.map(it => waves.flights_in(session.plan_with_drag, it)) else []

pub live wave_changes = if @wave is none {
  []
} else {
  waves.changes_among(@wave_flights, session.forecast)
}

// The reports are about yesterday only while the plan is still this one, since someone who has just
// changed it wants to see what that does.
var plan_when_looking_back: Airline? = none

pub live is_looking_back =
  @plan_when_looking_back == session.plan_with_drag and session.yesterday is not none

pub live reported = if @is_looking_back and session.judged_yesterday is some(yesterday) {
  yesterday
} else {
  session.judged_forecast
}

var wanted_route: Route? = none

pub live route = if @reported.shown.flights.any(flight => flight.route() == @wanted_route) {
  @wanted_route
} else {
  none
}

fn find_pick() -> Pick? {
  some(:flight(name, at)) = @piece else return none
  found = try session.plan_with_drag.plane(name)
  Pick { flight: try found.flights().get(at), plane: found, at }
}

pub fn pick_piece(picked: Piece) { @piece = picked }

// One of yesterday's flights may have been moved or canceled since.
pub fn pick_if_planned(flight: Flight) {
  planned = session.plan_with_drag.plane(flight.plane)?.flights() else []
  @piece = planned.find(flight).map(at => Piece.flight(flight.plane, at))
}

pub fn let_go() { @piece = none }

pub fn pick_city(picked: City) {
  @city = picked
  @topic = :city
}

pub fn open(wanted: Topic) { @topic = wanted }
pub fn pick_route(wanted: Route?) { @wanted_route = wanted }
pub fn pick_journey(from: City, to: City) { @journey = (from, to) }
pub fn look_back() { @plan_when_looking_back = session.plan_with_drag }
pub fn look_ahead() { @plan_when_looking_back = none }

pub fn open_yesterdays_report() {
  @topic = :routes
  @wanted_route = none
  look_back()
}
