// The route report, which shows what a flight earns for itself and what it earns for the others.
import ./booking
import ./cities { Route }
import ./day { Day, Sale }
import ./plane { Flight }

// `takings` is a flight's own share of the fares. `feed` is what the same travelers paid for the
// other legs of their journeys, which they couldn't have flown without this one.
pub data Figures {
  flights: Int = 0,
  seats: Int = 0,
  aboard: Int = 0,
  takings: Int = 0,
  cost: Int = 0,
  feed: Int = 0,
}

pub fn Figures.on_paper(self) -> Int { @takings - @cost }

pub fn Figures.percent_full(self) -> Int {
  if @seats == 0 { 0 } else { @aboard * 100 / @seats }
}

fn Figures.add(edit self, other: Figures) {
  @flights += other.flights
  @seats += other.seats
  @aboard += other.aboard
  @takings += other.takings
  @cost += other.cost
  @feed += other.feed
}

// Has an item for each of the day's flights.
pub fn by_flight(flown: Day) -> List<Figures> {
  claim result.size == flown.flights.size
  claim every leg, it in result {
    it.aboard == flown.aboard[leg] and it.takings == flown.takings[leg]
  }

  claim every leg, it in result {
    it.feed == flown.sales.sum(sale => feed_from(sale, leg, flown.flights))
  }

  var figures = List<Figures>()
  for at, flight in flown.flights {
    figures.push(Figures {
      flights: 1,
      seats: flight.model.seats,
      aboard: flown.aboard[at],
      takings: flown.takings[at],
      cost: day.cost(flight),
    })
  }

  changing = flown.sales_with_a_change()
  for done, sale in changing {
    invariant every leg, it in figures {
      it.feed == changing[..done].sum(other => feed_from(other, leg, flown.flights))
    }

    spec before = figures
    prove booking.is_honest(sale.offer, flown.flights)
    for at, share in day.shares(sale.offer, flown.flights) {
      invariant every leg, it in figures {
        it.feed
          == before[leg].feed
            + if sale.offer.legs[..at].has(leg) { feed_from(sale, leg, flown.flights) } else { 0 }
      }

      prove share == day.owed_to(sale.offer.legs[at], sale.offer, flown.flights)
      prove sale.count * (sale.offer.fare - share)
        == feed_from(sale, sale.offer.legs[at], flown.flights)
      figures[sale.offer.legs[at]].feed += sale.count * (sale.offer.fare - share)
    }

    prove every leg, it in figures {
      it.feed == before[leg].feed + feed_from(sale, leg, flown.flights)
    }
  }

  prove every leg, it in figures {
    it.feed == flown.sales.sum(sale => feed_from(sale, leg, flown.flights))
  } by {
    only_changes_feed(flown.sales, leg, flown.flights)
  }

  figures
}

// What a sale's travelers paid for their other legs, if this flight is one of theirs.
spec fn feed_from(sale: Sale, leg: Int, flights: [Flight]) -> Int {
  opaque

  if sale.offer.legs.size == 1 or sale.offer.legs.all(it => it != leg) { return 0 }
  sale.count * (sale.offer.fare - day.owed_to(leg, sale.offer, flights))
}

proof fn only_changes_feed(sales: [Sale], leg: Int, flights: [Flight]) {
  require every sale in sales { sale.count >= 0 }
  claim sales
      .filter(sale => sale.count > 0 and sale.offer.legs.size > 1)
      .sum(sale => feed_from(sale, leg, flights))
    == sales.sum(sale => feed_from(sale, leg, flights))
}

pub fn by_route(flown: Day) -> Map<Route, Figures> {
  var routes = Map<Route, Figures>()
  for at, figures in by_flight(flown) {
    routes.get_or_insert(flown.flights[at].route(), Figures {}).add(figures)
  }

  routes
}

pub data Feed { key route: Route, dollars: Int }

// The positions of a route's flights among the day's.
pub fn flights_on(route: Route, flown: Day) -> List<Size> {
  claim result == range_list(0, flown.flights.size).filter(at => flown.flights[at].route() == route)

  var found = List<Size>()
  for at, flight in flown.flights {
    if flight.route() == route { found.push(at) }
  }

  found
}

// The routes that these flights' feed goes to, with the largest first.
pub fn fed_by(flights: [Size], flown: Day) -> List<Feed> {
  var fed = Map<Route, Int>()
  for sale in flown.sales_with_a_change() {
    if not sale.offer.legs.any(leg => flights.has(leg)) { continue }
    for at, share in day.shares(sale.offer, flown.flights) {
      leg = sale.offer.legs[at]
      if not flights.has(leg) {
        fed.get_or_insert(flown.flights[leg].route(), 0) += sale.count * share
      }
    }
  }

  fed.map((other, dollars) => Feed { route: other, dollars }).sorted_by(feed => -feed.dollars)
}

// People who step off one flight and onto another. Both are positions in the day's flights.
pub data Transfer { inbound: Size, onward: Size, count: Int }

pub fn transfers(flown: Day) -> List<Transfer> {
  var counts = Map<(Size, Size), Int>()
  for sale in flown.sales_with_a_change() {
    legs = sale.offer.legs
    for at in 1..legs.size {
      counts.get_or_insert((legs[at - 1], legs[at]), 0) += sale.count
    }
  }

  counts.map((legs, count) => Transfer { inbound: legs.0, onward: legs.1, count })
}
