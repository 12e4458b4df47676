// Which routes and flights pay their way. One that loses on paper is judged by the day without it.
import ./cities { Route }
import ./day { Day }
import ./report
import ./rebooking { Rebooking, profit_of }

pub table Verdict | title: Str {
  earner          | "Earner"
  feeder          | "Feeder"
  drain           | "Drain"
}

// `adds` is the day's profit with it, less the profit without it. An earner isn't judged, so has
// none.
pub data Role { verdict: Verdict, adds: Int? = none }

// `flights` has an item for each of the day's flights, and `routes` for each route that they fly.
pub type Roles { pub readonly flights: List<Role>, pub readonly routes: Map<Route, Role> }

pub fn Roles.new(flown: Day) -> Roles {
  claim result.flights.size == flown.flights.size
  claim every leg, role in result.flights { is_deserved(role, [Size(leg)], flown) }
  claim every flight in flown.flights { result.routes.has(flight.route()) }
  claim every route, role in result.routes {
    is_deserved(role, report.flights_on(route, flown), flown)
  }

  rebooked = Rebooking(flown)
  flights = List.filled_by(flown.flights.size, leg => judge([leg], flown, rebooked))
  var routes = Map<Route, Role>()
  for flight in flown.flights {
    route = flight.route()
    if not routes.has(route) {
      routes[route] = judge(report.flights_on(route, flown), flown, rebooked)
    }
  }

  Roles { flights, routes }
}

spec fn is_deserved(role: Role, legs: [Size], flown: Day) -> Bool {
  if not loses_on_paper(legs, flown) { return role.verdict == :earner and role.adds is none }
  (role.verdict == :feeder) == (profit_of(flown, legs) <= flown.profit())
    and role.verdict != :earner
    and role.adds is some(adds)
    and adds == flown.profit() - profit_of(flown, legs)
}

spec fn loses_on_paper(legs: [Size], flown: Day) -> Bool {
  legs.sum(leg => flown.takings[leg]) < legs.sum(leg => day.cost(flown.flights[leg]))
}

pub fn Roles.feeder_flights(self) -> Int { @flights.count(role => role.verdict == :feeder) }

// Judges these flights together.
fn judge(legs: [Size], flown: Day, rebooked: Rebooking) -> Role {
  proved require rebooked.flown == flown and every leg in legs { leg < flown.flights.size }
  claim is_deserved(result, legs, flown)

  takings = legs.sum(leg => flown.takings[leg])
  if takings >= legs.sum(leg => day.cost(flown.flights[leg])) { return Role { verdict: :earner } }
  adds = flown.profit() - rebooked.profit_without(legs)
  Role { verdict: if adds >= 0 { :feeder } else { :drain }, adds }
}
