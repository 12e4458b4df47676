import ./airline { Airline }
import ./cities { City }
import ./game { typical_crowd }
import ./generators { roving_airline, small_hub }
import ./notation { airline_of, flying, minute }
import ./plain_day { PlainDay }
import ./samples { four_spokes, keen }
import ./season { Outlook }
import ./travelers { Traveler }

fn forecast(airline: Airline, number: Int = 1) -> Day {
  day.fly(airline, typical_crowd(season.outlook(1, number)))
}

fn feeder(adds: Int) -> Role { Role { verdict: :feeder, adds } }
fn drain(adds: Int) -> Role { Role { verdict: :drain, adds } }

const earner = Role { verdict: :earner }

// These two give what it makes on paper, what it feeds, and its role.
fn route_to(city: City, flown: Day) -> (Int, Int, Role) {
  figures = report.by_route(flown)[Route(:halfway, city)]
  (figures.on_paper(), figures.feed, Roles(flown).routes[Route(:halfway, city)])
}

fn flight_at(time: Str, flown: Day) -> (Int, Int, Role) {
  leg = flown.flights.find_where(it => it.departs == minute(time)) else panic("no flight")
  figures = report.by_flight(flown)[leg]
  (figures.on_paper(), figures.feed, Roles(flown).flights[leg])
}

test "a route that feeds more than it loses is a drain if others would take those seats" {
  flown = forecast(four_spokes())
  expect flown.profit() == 2948
  expect route_to(:dunmarrow, flown) == (-266, 276, drain(-406))
  expect route_to(:corvane, flown) == (-140, 1047, feeder(227))
  expect route_to(:aldermouth, flown).2 == earner and route_to(:brinsea, flown).2 == earner
  expect flight_at("09:40", flown).0 == 17 and flight_at("09:40", flown).2 == earner
}

test "canceling a drain gains what it cost and a gate, and another route's feeder then adds more" {
  flown = forecast(four_spokes().with_plane(flying("HAL 11:20, ALD 13:00", name: :bea)))
  expect flown.profit() == 2948 + 406 + 200
  expect route_to(:corvane, flown) == (-140, 1047, feeder(907))
}

test "a flight that feeds nearly twice what it loses can be a drain" {
  expect flight_at("11:20", forecast(samples.false_feeder(), number: 3)) == (-407, 792, drain(-266))
}

test "a flight can be a feeder on a route that's a drain" {
  flown = forecast(samples.true_feeder(), number: 3)
  expect flight_at("08:25", flown) == (-369, 1050, feeder(366))
  expect route_to(:fennick, flown).0 == -1577 and route_to(:fennick, flown).2 == drain(-842)
}

test "two flights that cover for each other are both drains, though the pair would be missed" {
  // Fifteen people leave Aldermouth on each, whose $75 shares don't pay its $1,750. Together their
  // thirty fares of $153 come to $4,590.
  airline = airline_of(["ALD 09:00, HAL 11:00, BRI 13:00", "ALD 13:00, HAL 15:00, BRI 19:00"])
  early = keen(15, :aldermouth, :brinsea)
  flown = day.fly(airline, early + early.map(it => Traveler { ..it, wanted: 13 * 60 }))
  expect flown.aboard == [15, 15, 0, 15, 15, 0]
  expect [0, 3].map(leg => Roles(flown).flights[leg]) == [drain(-1750), drain(-1750)]
  expect flown.profit() - Rebooking(flown).profit_without([0, 3]) == 4590 - 3500
}

test "breaking even is enough for an earner or a feeder, and a dollar less isn't" {
  // The first flight costs $1,750. A local pays $104, and someone who goes on pays $153, of which
  // this flight gets $75.
  airline = airline_of(["ALD 09:00, HAL 11:00", "BRI 09:00, HAL 11:00"])
  (locals, through) = (keen(36, :aldermouth, :halfway), keen(36, :aldermouth, :brinsea))
  expect first_role(airline, locals[..8] + through[..6]) == feeder(0)
  expect first_role(airline, locals[..6] + through[..15]) == feeder(1169)

  // One more local pays $104, but someone who'd pay $105 finds no seat to Brinsea.
  expect first_role(airline, locals[..9] + through[..6] + keen(31, :halfway, :brinsea)) == drain(-1)

  // Fourteen fares of $125.
  dearer = airline.with_level(Route(:halfway, :aldermouth), 121)
  expect first_role(dearer, locals[..14]) == earner
}

fn first_role(airline: Airline, crowd: [Traveler]) -> Role {
  Roles(day.fly(airline, crowd)).flights[0]
}

fn plain_role(
  legs: [Size],
  airline: Airline,
  crowd: [Traveler],
  plain: PlainDay,
  profit: Int,
) -> Role {
  takings = plain.tickets.sum(ticket => legs.sum(leg => plain.paid_on(leg, ticket)))
  if takings >= legs.sum(leg => plain_day.cost(plain.flights[leg])) { return earner }
  without = plain_day.profit_without(legs, airline, crowd)
  if without <= profit { feeder(profit - without) } else { drain(profit - without) }
}

fn judge_beside_plain_model(airline: Airline, crowd: [Traveler]) {
  roles = Roles(day.fly(airline, crowd))
  plain = PlainDay(airline.flights(), airline.levels, crowd)
  profit = plain_day.profit_without([], airline, crowd)
  var routes = Map<Route, List<Size>>()
  for leg, flight in plain.flights {
    expect roles.flights[leg] == plain_role([leg], airline, crowd, plain, profit)
    routes.get_or_insert(Route(flight.from, flight.to), []).push(leg)
  }

  expect roles.routes == Map.of(
    routes.keys(),
    route => (route, plain_role(routes[route], airline, crowd, plain, profit)),
  )
}

test "any small hub is judged as in the plain model" (seed: u32) {
  set_time_limit(3m)
  judge_beside_plain_model(small_hub(seed), travelers.crowd(seed, Outlook { percent: 150 }))
}

test "an airline with no hub, and its own fares, is judged as in the plain model" {
  set_time_limit(3m)
  seed = each(0..4)
  judge_beside_plain_model(roving_airline(seed), travelers.crowd(seed, Outlook { percent: 200 }))
}

// Cancels a hub's round trips to a city, and moves no other flight.
fn without_trips_to(city: City, airline: Airline) -> Airline {
  var smaller = airline
  for plane in airline.planes {
    stops = plane.stops.chunks(2).filter(trip => trip[1].city != city).flat_map(trip => trip)
    smaller = smaller.with_plane(plane.with_stops(stops) else panic("fewer flights fit"))
  }

  smaller
}

test "apart from gates, really canceling a drain raises the forecast, and a feeder never does" (
  seed: u32,
) {
  set_time_limit(3m)
  flown = forecast(small_hub(seed), number: 1 + Int(seed) % 21)
  for route, role in Roles(flown).routes {
    if role == earner { continue }
    after = forecast(without_trips_to(route.second, small_hub(seed)), number: 1 + Int(seed) % 21)
    gain = (after.profit() + after.gate_rent) - (flown.profit() + flown.gate_rent)
    expect role == if gain > 0 { drain(-gain) } else { feeder(-gain) }
  }
}

test "small hubs often have a feeder, and a drain that feeds more than it loses" {
  var feeders = 0, impostors = 0
  for seed in 0..100 {
    flown = forecast(small_hub(seed), number: 1 + seed % 21)
    roles = Roles(flown)
    for route, figures in report.by_route(flown) {
      verdict = roles.routes[route].verdict
      if verdict == :feeder { feeders += 1 }
      if verdict == :drain and figures.on_paper() + figures.feed >= 0 { impostors += 1 }
    }
  }

  expect feeders > 10 and impostors > 10
}
