// Selling a day's seats. This file keeps the rule that travelers buy the best itinerary they can
// find with a free seat on every leg and enough time to change.
import ./cities { City }
import ./fares { Levels }
import ./itineraries { Legs, is_connected }
import ./plane { Flight }
import ./travelers { Traveler }

// An hour away from the time that someone wanted to leave counts as 20 minutes on the way.
const inconvenience_divisor = 3

// An itinerary that's on sale.
pub data Offer { legs: Legs, from: City, to: City, departs: Int, arrives: Int, fare: Size }

// The legs can be flown one after another, and go where and when the offer says.
pub spec fn is_honest(offer: Offer, flights: [Flight]) -> Bool {
  if not is_connected(flights, offer.legs) or not offer.legs.all_distinct(leg => leg) {
    return false
  }

  (first, last) = (flights[offer.legs[0]], flights[offer.legs[offer.legs.size - 1]])
  (offer.from, offer.departs) == (first.from, first.departs)
    and (offer.to, offer.arrives) == (last.to, last.arrives)
}

fn priced(flights: [Flight], legs: Legs, levels: Levels) -> Offer {
  (first, last) = (flights[legs[0]], flights[legs[legs.size - 1]])
  fare = fares.fare_for(legs.map(leg => flights[leg]), levels)
  Offer { legs, from: first.from, to: last.to, departs: first.departs, arrives: last.arrives, fare }
}

// How a traveler weighs an offer: its fare plus the worth of its total time, in cents.
pub fn burden(offer: Offer, traveler: Traveler) -> Int {
  claim result == fare_and_time(offer, traveler)

  inconvenience = (offer.departs - traveler.wanted).abs() / inconvenience_divisor
  offer.fare * 100
    + (offer.arrives - offer.departs + inconvenience) * traveler.kind.cents_per_minute
}

// The claims weigh offers with this, so that a slip in `burden` can't change what they mean.
pub spec fn fare_and_time(offer: Offer, traveler: Traveler) -> Int {
  opaque

  gap = max(offer.departs - traveler.wanted, traveler.wanted - offer.departs)
  100 * offer.fare + (offer.arrives - offer.departs + gap / 3) * traveler.kind.cents_per_minute
}

// `bought` holds a position in the list of offers. Someone is `turned_away` if they'd have flown
// had there been a seat.
pub type Outcome = bought(Size) | turned_away | took_the_boat

// `aboard` counts the seats sold on each flight, and `tickets` has the offer that each sale was of.
// `by_journey` finds the offers between two cities without looking through them all.
pub type Desk {
  pub readonly flights: List<Flight>,
  pub readonly offers: List<Offer>,
  pub readonly aboard: List<Int>,
  pub readonly tickets: List<Size>,
  by_journey: List<List<Size>>,
}
  claim every offer in @offers { is_honest(offer, @flights) }
  claim is_index(@by_journey, @offers)
  claim @aboard.size == @flights.size
  claim every ticket in @tickets { ticket < @offers.size }
  // Every ticket has a seat on each of its legs, and no flight has more people than seats.
  claim every leg in 0..@flights.size {
    @aboard[leg] == @tickets.count(ticket => @offers[ticket].legs.has(leg))
  }
  claim every leg in 0..@flights.size { @aboard[leg] <= @flights[leg].model.seats }

pub fn Desk.new(flights: [Flight], levels: Levels) -> Desk {
  claim result.flights == flights and result.tickets.is_empty()
  claim result.offers.map(offer => offer.legs) == itineraries.search(flights)
  claim every offer in result.offers {
    offer.fare == fares.fare_for(offer.legs.map(leg => flights[leg]), levels)
  }

  offers = itineraries.search(flights).map(legs => priced(flights, legs, levels))
  Desk {
    flights,
    by_journey: index(offers),
    offers,
    aboard: List.filled(flights.size, 0),
    tickets: [],
  }
}

pub spec fn is_index(by_journey: [List<Size>], offers: [Offer]) -> Bool {
  by_journey.size == cities.pair_count
    and (every at, offer in offers { by_journey[cities.pair(offer.from, offer.to)].has(at) })
    and every pair, found in by_journey {
      every at in found {
        at < offers.size and cities.pair(offers[at].from, offers[at].to) == pair
      }
    }
}

pub fn index(offers: [Offer]) -> List<List<Size>> {
  claim is_index(result, offers)

  var by_journey = List.filled(cities.pair_count, List<Size>())
  for at, offer in offers { by_journey[cities.pair(offer.from, offer.to)].push(at) }
  by_journey
}

// Whether the offer goes the traveler's way, and beats the boat.
pub spec fn suits(offer: Offer, traveler: Traveler) -> Bool {
  offer.from == traveler.from
    and offer.to == traveler.to
    and fare_and_time(offer, traveler) <= traveler.limit
}

fn Desk.has_seats(self, offer: Offer) -> Bool {
  proved require every leg in offer.legs { leg < @flights.size }
  claim result == @is_open(offer)

  offer.legs.all(leg => @aboard[leg] < @flights[leg].model.seats)
}

// Fewer tickets have been sold for each leg than its plane has seats. The claims use this, and not
// the desk's own `has_seats`, so that they fail if the desk holds a seat back.
spec fn Desk.is_open(self, offer: Offer) -> Bool {
  opaque

  every leg in offer.legs {
    @tickets.count(ticket => @offers[ticket].legs.has(leg)) < @flights[leg].model.seats
  }
}

spec fn Desk.is_best_choice(self, traveler: Traveler, outcome: Outcome) -> Bool {
  match outcome {
    :bought(at) => at < @offers.size
      and suits(@offers[at], traveler)
      and @is_open(@offers[at])
      and every other in @offers {
        if suits(other, traveler) and @is_open(other) {
          fare_and_time(@offers[at], traveler) <= fare_and_time(other, traveler)
        }
      }
    :turned_away => (any offer in @offers { suits(offer, traveler) })
      and every offer in @offers { not (suits(offer, traveler) and @is_open(offer)) }
    :took_the_boat => every offer in @offers { not suits(offer, traveler) }
  }
}

// Of two offers that are just as good, the earlier in the list wins, which has no more legs.
fn Desk.choose(self, traveler: Traveler) -> Outcome {
  claim @is_best_choice(traveler, result)

  going_their_way = @by_journey[cities.pair(traveler.from, traveler.to)]
  suitable = going_their_way.filter(at => burden(@offers[at], traveler) <= traveler.limit)

  // The index misses no offer that suits the traveler, and adds none.
  prove every at in suitable { at < @offers.size and suits(@offers[at], traveler) }
  prove every at, offer in @offers {
    if suits(offer, traveler) { suitable.has(at) }
  }

  if suitable.is_empty() { return :took_the_boat }
  open = suitable.filter(at => @has_seats(@offers[at]))
  :bought(open.min_by(at => burden(@offers[at], traveler)) else return :turned_away)
}

pub fn Desk.sell(edit self, traveler: Traveler) -> Outcome {
  claim (old self).is_best_choice(traveler, result)
  claim if result is :bought(at) {
    @tickets == old @tickets + [at]
  } else {
    @tickets == old @tickets
  }

  claim @flights == old @flights and @offers == old @offers

  outcome = @choose(traveler)
  if outcome is :bought(at) {
    for leg in 0..@flights.size {
      if @offers[at].legs.has(leg) { @aboard[leg] += 1 }
    }

    @tickets.push(at)
  }

  outcome
}
