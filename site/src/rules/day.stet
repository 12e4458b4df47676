// One day's flying: who bought what, and where the money went.
import ./airline { Airline }
import ./airports
import ./booking { Desk, Offer }
import ./cities { City }
import ./fares { Levels }
import ./plane { Flight }
import ./travelers { Traveler }

// What became of the people who wanted to go from one city to another.
pub data Journey { wanted: Int = 0, flew: Int = 0, turned_away: Int = 0 }

// An offer, and how many people bought it.
pub data Sale { offer: Offer, count: Int }

// `aboard` and `takings` have an item for each flight, and `journeys` for each `cities.pair`.
// `crowd` has everyone who came to buy, in order.
pub type Day {
  pub readonly flights: List<Flight>,
  pub readonly crowd: List<Traveler>,
  pub readonly aboard: List<Int>,
  pub readonly takings: List<Int>,
  pub readonly sales: List<Sale>,
  pub readonly journeys: List<Journey>,
  pub readonly gate_rent: Int,
}
  claim @aboard.size == @flights.size and @takings.size == @flights.size
  claim every sale in @sales { sale.count >= 0 and booking.is_honest(sale.offer, @flights) }
  // Everyone who bought a journey is aboard all its legs, and has a seat there.
  claim every leg in 0..@flights.size {
    @aboard[leg] == @sales.sum(sale => sale.count * seats_on(leg, sale.offer))
      and @aboard[leg] <= @flights[leg].model.seats
  }
  // The takings are the fares that were paid, and each flight has its own share of them.
  claim @takings.sum() == @sales.sum(sale => sale.count * sale.offer.fare)
  claim every leg in 0..@flights.size {
    @takings[leg] == @sales.sum(sale => sale.count * owed_to(leg, sale.offer, @flights))
  }

spec fn seats_on(leg: Int, offer: Offer) -> Int {
  if offer.legs.any(it => it == leg) { 1 } else { 0 }
}

pub fn fly(airline: Airline, crowd: [Traveler]) -> Day {
  claim result.flights == airline.flights() and result.crowd == crowd

  // What was on sale is all that the search finds, at the airline's own fares.
  claim result.sales.map(sale => sale.offer) == Desk(airline.flights(), airline.levels).offers

  sell_out(airline.flights(), airline.levels, gate_rent_of(airline), crowd)
}

pub fn gate_rent_of(airline: Airline) -> Int {
  City.all.sum(city => airports.gate_rent(airline.gates_at(city)))
}

// This isn't given the airline, so it can't know which flights are in waves.
fn sell_out(flights: [Flight], levels: Levels, gate_rent: Int, crowd: [Traveler]) -> Day {
  claim result.flights == flights and result.crowd == crowd
  claim result.sales.map(sale => sale.offer) == Desk(flights, levels).offers

  var desk = Desk(flights, levels)
  var journeys = List.filled(cities.pair_count, Journey {})
  for traveler in crowd {
    edit journey = journeys[cities.pair(traveler.from, traveler.to)]
    journey.wanted += 1
    match desk.sell(traveler) {
      :bought(_) => journey.flew += 1
      :turned_away => journey.turned_away += 1
      :took_the_boat => {}
    }
  }

  sales = tally(desk)
  proof sums_by_sale(sales, desk.offers, desk.tickets, offer => offer.fare)
  prove every leg in 0..desk.flights.size {
    desk.aboard[leg] == sales.sum(sale => sale.count * seats_on(leg, sale.offer))
  } by {
    sums_by_sale(sales, desk.offers, desk.tickets, offer => seats_on(leg, offer))
    prove desk.aboard[leg] == desk.tickets.sum(ticket => seats_on(leg, desk.offers[ticket]))
  }

  takings = takings_by_flight(desk)
  prove every leg in 0..desk.flights.size {
    takings[leg] == sales.sum(sale => sale.count * owed_to(leg, sale.offer, desk.flights))
  } by {
    sums_by_sale(sales, desk.offers, desk.tickets, offer => owed_to(leg, offer, desk.flights))
  }

  Day { flights: desk.flights, crowd, aboard: desk.aboard, takings, sales, journeys, gate_rent }
}

fn tally(desk: Desk) -> List<Sale> {
  claim is_tally(result, desk.offers, desk.tickets)

  var sales = desk.offers.map(offer => Sale { offer, count: 0 })
  for ticket in desk.tickets { sales[ticket].count += 1 }
  sales
}

spec fn is_tally(sales: [Sale], offers: [Offer], tickets: [Size]) -> Bool {
  sales.size == offers.size and every at, sale in sales {
    sale.offer == offers[at] and sale.count == tickets.count(ticket => ticket == at)
  }
}

// Anything that's added up ticket by ticket can be added up sale by sale.
proof fn sums_by_sale(sales: [Sale], offers: [Offer], tickets: [Size], amount: fn(Offer) -> Int) {
  require is_tally(sales, offers, tickets), every ticket in tickets { ticket < offers.size }
  claim sales.sum(sale => sale.count * amount(sale.offer))
    == tickets.sum(ticket => amount(offers[ticket]))
  decreases tickets.size

  last = tickets.last() else return
  one_fewer = Sale { offer: offers[last], count: sales[last].count - 1 }
  sums_by_sale(sales.with_item_at(last, one_fewer), offers, tickets[..tickets.size - 1], amount)
}

// What each of an offer's legs gets from one ticket.
pub fn shares(offer: Offer, flights: [Flight]) -> List<Int> {
  claim result.size == offer.legs.size and result.sum() == offer.fare
  claim every at, share in result {
    share == fares.share_at(at, offer.fare, lengths(offer, flights))
  }

  fares.divide(offer.fare, offer.legs.map(leg => fares.weight(flights[leg])))
}

spec fn lengths(offer: Offer, flights: [Flight]) -> [Size] {
  offer.legs.map(leg => if flights.get(leg) is some(flight) {
    Size(cities.distance(flight.from, flight.to))
  } else {
    0
  })
}

// What one ticket owes a flight, which is nothing unless that's one of its legs.
pub spec fn owed_to(leg: Int, offer: Offer, flights: [Flight]) -> Int {
  opaque

  at = offer.legs.find_where(it => it == leg) else return 0
  fares.share_at(at, offer.fare, lengths(offer, flights))
}

fn takings_by_flight(desk: Desk) -> List<Int> {
  // The flights are credited with every dollar that travelers paid, and no other.
  claim result.sum() == desk.tickets.sum(ticket => desk.offers[ticket].fare)

  // Each gets its own share of the tickets that use it.
  claim result.size == desk.flights.size
  claim every leg in 0..result.size {
    result[leg] == desk.tickets.sum(ticket => owed_to(leg, desk.offers[ticket], desk.flights))
  }

  var takings = List.filled(desk.flights.size, 0)
  for ticket in desk.tickets {
    offer = desk.offers[ticket]
    spec before = takings
    for at, share in shares(offer, desk.flights) {
      invariant every leg in 0..takings.size {
        takings[leg]
          == before[leg]
            + if offer.legs[..at].has(leg) { owed_to(leg, offer, desk.flights) } else { 0 }
      }

      prove share == owed_to(offer.legs[at], offer, desk.flights)
      takings[offer.legs[at]] += share
    }

    prove every leg in 0..takings.size {
      takings[leg] == before[leg] + owed_to(leg, offer, desk.flights)
    }
  }

  takings
}

pub fn running_cost(flight: Flight) -> Int { flight.minutes() * flight.model.running_cost }

// All that a flight costs, apart from the gates, which it shares.
pub fn cost(flight: Flight) -> Int { running_cost(flight) + airports.place_fee(flight.departs) }

pub fn Day.fares(self) -> Int { @takings.sum() }
pub fn Day.running_costs(self) -> Int { @flights.sum(running_cost) }
pub fn Day.place_fees(self) -> Int { @flights.sum(flight => airports.place_fee(flight.departs)) }
pub fn Day.profit(self) -> Int { @fares() - @running_costs() - @place_fees() - @gate_rent }

pub fn Day.fares_landed_by(self, minute: Int) -> Int {
  var total = 0
  for at, flight in @flights {
    if flight.arrives <= minute { total += @takings[at] }
  }

  total
}

pub fn Day.travelers(self) -> Int { @sales.sum(sale => sale.count) }

pub fn Day.changers(self) -> Int { @sales_with_a_change().sum(sale => sale.count) }

pub fn Day.sales_with_a_change(self) -> List<Sale> {
  @sales.filter(sale => sale.count > 0 and sale.offer.legs.size > 1)
}

pub fn Day.sales_between(self, from: City, to: City) -> List<Sale> {
  @sales.filter(sale => sale.offer.from == from and sale.offer.to == to)
}

// How many different journeys someone flew. There and back are two.
pub fn Day.journeys_sold(self) -> Int { @journeys.count(journey => journey.flew > 0) }

pub fn Day.journey(self, from: City, to: City) -> Journey { @journeys[cities.pair(from, to)] }

// It's 0 for a flight that isn't one of the day's.
pub fn Day.aboard_on(self, flight: Flight) -> Int {
  @flights.find(flight).map(at => @aboard[at]) else 0
}
