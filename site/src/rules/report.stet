// The route report, which shows what a flight earns for itself and what it earns for the others.
import ./cities { Route }
import ./day { Day }

// `takings` is a flight's own share of the fares. `feed` is what the same travelers paid for the
// other legs of their journeys, which they couldn't have flown without this one.
pub data Figures {
  flights: Int = 0,
  seats: Int = 0,
  aboard: Int = 0,
  changers: Int = 0,
  takings: Int = 0,
  cost: Int = 0,
  feed: Int = 0,
}

pub table Verdict | title: Str {
  earner          | "Earner"
  feeder          | "Feeder"
  drain           | "Drain"
}

pub fn Figures.on_paper(self) -> Int { @takings - @cost }

pub fn Figures.percent_full(self) -> Int {
  if @seats == 0 { 0 } else { @aboard * 100 / @seats }
}

pub fn Figures.verdict(self) -> Verdict {
  if @on_paper() >= 0 { :earner } else if @on_paper() + @feed >= 0 { :feeder } else { :drain }
}

fn Figures.add(edit self, other: Figures) {
  @flights += other.flights
  @seats += other.seats
  @aboard += other.aboard
  @changers += other.changers
  @takings += other.takings
  @cost += other.cost
  @feed += other.feed
}

// Has an item for each of the day's flights.
pub fn by_flight(flown: Day) -> List<Figures> {
  var figures = List<Figures>()
  for at, flight in flown.flights {
    figures.push(Figures {
      flights: 1,
      seats: flight.model.seats,
      aboard: flown.aboard[at],
      takings: flown.takings[at],
      cost: day.cost(flight),
    })
  }

  for sale in flown.sales_with_a_change() {
    for at, share in day.shares(sale.offer, flown.flights) {
      edit leg = figures[sale.offer.legs[at]]
      leg.changers += sale.count
      leg.feed += sale.count * (sale.offer.fare - share)
    }
  }

  figures
}

pub fn by_route(flown: Day) -> Map<Route, Figures> {
  var routes = Map<Route, Figures>()
  for at, figures in by_flight(flown) {
    routes.get_or_insert(flown.flights[at].route(), Figures {}).add(figures)
  }

  routes
}

pub data Feed { key route: Route, dollars: Int }

// The positions of a route's flights among the day's.
pub fn flights_on(route: Route, flown: Day) -> List<Size> {
  var found = List<Size>()
  for at, flight in flown.flights {
    if flight.route() == route { found.push(at) }
  }

  found
}

// The routes that these flights' feed goes to, with the largest first.
pub fn fed_by(flights: [Size], flown: Day) -> List<Feed> {
  var fed = Map<Route, Int>()
  for sale in flown.sales_with_a_change() {
    if not sale.offer.legs.any(leg => flights.has(leg)) { continue }
    for at, share in day.shares(sale.offer, flown.flights) {
      leg = sale.offer.legs[at]
      if not flights.has(leg) {
        fed.get_or_insert(flown.flights[leg].route(), 0) += sale.count * share
      }
    }
  }

  fed.map((other, dollars) => Feed { route: other, dollars }).sorted_by(feed => -feed.dollars)
}

// People who step off one flight and onto another. Both are positions in the day's flights.
pub data Transfer { inbound: Size, onward: Size, count: Int }

pub fn transfers(flown: Day) -> List<Transfer> {
  var counts = Map<(Size, Size), Int>()
  for sale in flown.sales_with_a_change() {
    legs = sale.offer.legs
    for at in 1..legs.size {
      counts.get_or_insert((legs[at - 1], legs[at]), 0) += sale.count
    }
  }

  counts.map((legs, count) => Transfer { inbound: legs.0, onward: legs.1, count })
}
