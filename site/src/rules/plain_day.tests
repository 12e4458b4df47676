// A slow, plain model of a day, for tests to compare with. It's written from the README, and takes
// only the distances, the gates and the tables of planes and of travelers from the code that it
// checks.
import ./airline { Airline }
import ./airports
import ./cities { City, Route, distance }
import ./fares { Levels }
import ./plane { Flight }
import ./travelers { Traveler }

pub data Ticket { person: Traveler, legs: List<Size>, fare: Int }

// `turned_away` has the people who'd have flown if every plane had been empty.
pub data PlainDay { flights: List<Flight>, tickets: List<Ticket>, turned_away: List<Traveler> }

// Each traveler tries every chain of flights afresh, shortest first.
pub fn PlainDay.new(flights: [Flight], levels: Levels, crowd: [Traveler]) -> PlainDay {
  var day = PlainDay { flights, tickets: [], turned_away: [] }
  var free = flights.map(flight => flight.model.seats)
  for person in crowd {
    worthwhile = chains(flights, [person.from], 0, person.to)
      .sorted_by(legs => legs.size)
      .map(legs => Ticket { person, legs, fare: fare(legs.map(at => flights[at]), levels) })
      .filter(ticket => cents(ticket, flights) <= person.limit)
    open = worthwhile.filter(ticket => ticket.legs.all(at => free[at] > 0))
    if open.min_by(ticket => cents(ticket, flights)) is some(best) {
      for at in best.legs { free[at] -= 1 }
      day.tickets.push(best)
    } else if not worthwhile.is_empty() {
      day.turned_away.push(person)
    }
  }

  day
}

fn chains(flights: [Flight], visited: [City], ready: Int, goal: City) -> List<List<Size>> {
  here = visited[visited.size - 1]
  if here == goal { return [[]] }
  if visited.size > 3 { return [] }
  var found = List<List<Size>>()
  for at, flight in flights {
    if flight.from != here or flight.departs < ready or visited.has(flight.to) { continue }
    for rest in chains(flights, visited + [flight.to], flight.arrives + 30, goal) {
      found.push([at] + rest)
    }
  }

  found
}

fn km(legs: [Flight]) -> Int { legs.sum(leg => distance(leg.from, leg.to)) }

fn fare(legs: [Flight], levels: Levels) -> Int {
  nonstop = 40 + distance(legs[0].from, legs[legs.size - 1].to) * 14 / 100
  level_km = legs.sum(leg => (levels.get(Route(leg.from, leg.to)) else 100) * km([leg]))
  nonstop * level_km * [10, 9, 8][legs.size - 1] / (km(legs) * 1000)
}

fn cents(ticket: Ticket, flights: [Flight]) -> Int {
  (first, last) = (flights[ticket.legs[0]], flights[ticket.legs[ticket.legs.size - 1]])
  minutes = last.arrives - first.departs + (first.departs - ticket.person.wanted).abs() / 3
  ticket.fare * 100 + minutes * ticket.person.kind.cents_per_minute
}

pub fn PlainDay.aboard(self, leg: Size) -> List<Ticket> { @tickets.filter(it => it.legs.has(leg)) }

// A ticket pays as it goes, like a taxi's meter that only shows whole dollars.
pub fn PlainDay.paid_on(self, leg: Size, ticket: Ticket) -> Int {
  at = ticket.legs.find(leg) else return 0
  legs = ticket.legs.map(it => @flights[it])
  ticket.fare * km(legs[..at + 1]) / km(legs) - ticket.fare * km(legs[..at]) / km(legs)
}

pub fn cost(flight: Flight) -> Int {
  is_rush_hour = 420 <= flight.departs < 540 or 1020 <= flight.departs < 1140
  (flight.arrives - flight.departs) * flight.model.running_cost
    + if is_rush_hour { 600 } else { 350 }
}

// The day is flown afresh from a timetable that doesn't list these flights, with the same gates.
pub fn profit_without(withdrawn: [Size], airline: Airline, crowd: [Traveler]) -> Int {
  var others = List<Flight>()
  for at, flight in airline.flights() {
    if not withdrawn.has(at) { others.push(flight) }
  }

  PlainDay(others, airline.levels, crowd).tickets.sum(ticket => ticket.fare)
    - others.sum(cost)
    - City.all.sum(city => airports.gate_rent(airline.gates_at(city)))
}
