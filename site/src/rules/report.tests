import ./generators { roving_airline }
import ./notation { airline_of }
import ./plain_day { PlainDay }
import ./samples { keen }
import ./season
import ./travelers

// Each flight costs $1,750. Everyone from Aldermouth goes on to Brinsea, for $75 and $78, and the
// locals fill the rest of the Brinsea flights at $105.
fn with_changers(count: Size) -> Day {
  crowd =
    keen(count, :aldermouth, :brinsea) + keen(36, :halfway, :brinsea) + keen(36, :brinsea, :halfway)
  day.fly(airline_of(["ALD 09:00, HAL 11:00", "BRI 09:00, HAL 11:00"]), crowd)
}

fn aldermouth_route(flown: Day) -> Figures {
  by_route(flown).get(Route(:halfway, :aldermouth)) else panic("it's flown")
}

test "a route that loses on paper can feed more than it loses" {
  figures = aldermouth_route(with_changers(23))
  expect figures
    == Figures { flights: 2, seats: 72, aboard: 23, takings: 1725, cost: 3500, feed: 1794 }

  expect (figures.on_paper(), figures.percent_full()) == (-1775, 31)
}

test "the routes' results and the gates add up to the day's profit" {
  flown = with_changers(23)
  expect by_route(flown).values().sum(it => it.on_paper()) - flown.gate_rent == flown.profit()
}

test "the report names the routes that are fed, and the flights that people change between" {
  flown = with_changers(23)
  expect fed_by(flights_on(Route(:halfway, :aldermouth), flown), flown)
    == [Feed { route: Route(:halfway, :brinsea), dollars: 1794 }]
  expect transfers(flown) == [Transfer { inbound: 0, onward: 3, count: 23 }]
  expect transfers(with_changers(0)).is_empty()
}

test "each of three legs feeds the other two, and both changes are counted" {
  // Ten fares of $174 divide as $47, $62 and $65.
  airline = airline_of(["KES 06:00, ALD 08:00, HAL 10:00, BRI 12:00"])
  flown = day.fly(airline, keen(10, :kestrelle, :brinsea))
  expect by_flight(flown).map(it => it.feed) == [1270, 1120, 1090, 0]
  expect flown.changers() == 10
  expect fed_by([1], flown).map(it => "{it.route.code()} {it.dollars}")
    == ["HAL–BRI 650", "ALD–KES 470"]
  expect transfers(flown) == [
    Transfer { inbound: 0, onward: 1, count: 10 },
    Transfer { inbound: 1, onward: 2, count: 10 },
  ]
}

// What the people aboard some flights paid for some flights, which may be the same ones.
fn paid(plain: PlainDay, aboard: [Size], paid_for: [Size]) -> Int {
  aboard
    .flat_map(leg => plain.aboard(leg))
    .sum(ticket => paid_for.sum(leg => plain.paid_on(leg, ticket)))
}

fn plain_figures(plain: PlainDay, legs: [Size]) -> Figures {
  (tickets, takings) = (legs.flat_map(leg => plain.aboard(leg)), paid(plain, legs, legs))
  Figures {
    flights: legs.size,
    seats: legs.sum(leg => plain.flights[leg].model.seats),
    aboard: tickets.size,
    takings,
    cost: legs.sum(leg => plain_day.cost(plain.flights[leg])),
    feed: tickets.sum(ticket => ticket.fare) - takings,
  }
}

test "any day's report is what the plain model's tickets add up to" (seed: u32) {
  set_time_limit(2m)
  (airline, crowd) = (roving_airline(seed), travelers.crowd(seed, season.Outlook {}))
  (flown, plain) = (day.fly(airline, crowd), PlainDay(airline.flights(), airline.levels, crowd))
  expect by_flight(flown) == List.filled_by(plain.flights.size, leg => plain_figures(plain, [leg]))

  var routes = Map<Route, List<Size>>()
  for leg, flight in plain.flights {
    routes.get_or_insert(Route(flight.from, flight.to), []).push(leg)
  }

  expect by_route(flown)
    == Map.of(routes.keys(), route => (route, plain_figures(plain, routes[route])))
  for route, legs in routes {
    feeds = routes
      .map((other, others) => Feed { route: other, dollars: paid(plain, legs, others) })
      .filter(feed => feed.route != route and feed.dollars > 0)
    expect Set.of(fed_by(flights_on(route, flown), flown)) == Set.of(feeds)
  }

  changes = plain.tickets.flat_map(
    it => List.filled_by(it.legs.size - 1, at => (it.legs[at], it.legs[at + 1]))
  )
  expect transfers(flown).flat_map(it => List.filled(it.count, (it.inbound, it.onward))).sorted()
    == changes.sorted()
}
