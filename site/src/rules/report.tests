import ./samples { airline_of, keen }

// Each flight costs $1,750. Everyone from Aldermouth goes on to Brinsea, for $75 and $78, and the
// locals fill the rest of the Brinsea flights at $105.
fn with_changers(count: Size) -> Day {
  crowd =
    keen(count, :aldermouth, :brinsea) + keen(36, :halfway, :brinsea) + keen(36, :brinsea, :halfway)
  day.fly(airline_of(["ALD 09:00, HAL 11:00", "BRI 09:00, HAL 11:00"]), crowd)
}

fn aldermouth_route(flown: Day) -> Figures {
  by_route(flown).get(Route(:halfway, :aldermouth)) else panic("it's flown")
}

test "a route that loses on paper is a feeder if its travelers make that up elsewhere" {
  figures = aldermouth_route(with_changers(23))
  expect figures == Figures {
    flights: 2,
    seats: 72,
    aboard: 23,
    changers: 23,
    takings: 1725,
    cost: 3500,
    feed: 1794,
  }

  expect (figures.on_paper(), figures.percent_full()) == (-1775, 31)
  expect figures.verdict() == :feeder
}

test "with one traveler fewer, it's a drain" {
  expect aldermouth_route(with_changers(22)).verdict() == :drain
}

test "the routes' results and the gates add up to the day's profit" {
  flown = with_changers(23)
  expect by_route(flown).values().map(it => it.verdict()) == [:feeder, :earner]
  expect by_route(flown).values().sum(it => it.on_paper()) - flown.gate_rent == flown.profit()
}

test "the report names the routes that are fed, and the flights that people change between" {
  flown = with_changers(23)
  expect fed_by(flights_on(Route(:halfway, :aldermouth), flown), flown)
    == [Feed { route: Route(:halfway, :brinsea), dollars: 1794 }]
  expect transfers(flown) == [Transfer { inbound: 0, onward: 3, count: 23 }]
  expect transfers(with_changers(0)).is_empty()
}
