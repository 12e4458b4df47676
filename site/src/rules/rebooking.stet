// Selling a day's seats again to the same travelers, with some of its flights withdrawn.
//
// One report can do that a hundred times, which is too slow at the desk. But how someone ranks the
// offers doesn't depend on which have seats, so here that's worked out once.
import ./booking { Offer, burden, fare_and_time, suits }
import ./cities
import ./day { Day }
import ./plane { Flight }
import ./travelers { Traveler }

// The day's profit if these flights' seats weren't on sale, and they cost nothing.
pub spec fn profit_of(flown: Day, withdrawn: [Size]) -> Int {
  opaque

  offers = flown.sales.map(sale => sale.offer)
  bought_by(flown.crowd, offers, flown.flights, withdrawn).sum(at => offers[at].fare)
    - range_list(0, flown.flights.size)
      .sum(leg => if withdrawn.has(leg) { 0 } else { day.cost(flown.flights[leg]) })
    - flown.gate_rent
}

// The travelers buy in turn, from what those before them have left.
spec fn bought_by(
  crowd: [Traveler],
  offers: [Offer],
  flights: [Flight],
  withdrawn: [Size],
) -> [Int] {
  claim every at in result { 0 <= at < offers.size }

  last = crowd.last() else return []
  sold = bought_by(crowd[..crowd.size - 1], offers, flights, withdrawn)
  if best_for(last, offers, unsold(sold, offers, flights, withdrawn)) is some(at) {
    sold + [at]
  } else {
    sold
  }
}

// The seats that are still on sale on each flight.
spec fn unsold(sold: [Int], offers: [Offer], flights: [Flight], withdrawn: [Size]) -> [Int] {
  range_list(0, flights.size).map(leg => if withdrawn.has(leg) {
    0
  } else {
    flights[leg].model.seats
      - sold.count(at => offers.get(at) is some(offer) and offer.legs.any(it => it == leg))
  })
}

// Of the offers that a traveler can buy, the best, and of those the earliest.
spec fn best_for(traveler: Traveler, offers: [Offer], free: [Int]) -> Int? {
  opaque

  claim if result is some(at) { 0 <= at < offers.size }

  offers.find_where(offer => is_best(offer, traveler, offers, free))
}

spec fn is_best(offer: Offer, traveler: Traveler, offers: [Offer], free: [Int]) -> Bool {
  suits(offer, traveler) and has_seats(offer, free) and every other in offers {
    if suits(other, traveler) and has_seats(other, free) {
      fare_and_time(offer, traveler) <= fare_and_time(other, traveler)
    }
  }
}

spec fn has_seats(offer: Offer, free: [Int]) -> Bool {
  every leg in offer.legs { leg < free.size and free[leg] > 0 }
}

// `shortlists` has an item for each traveler: the offers that beat their boat, from the best down.
pub type Rebooking {
  pub readonly flown: read Day,
  offers: List<Offer>,
  shortlists: List<List<Size>>,
}
  claim @offers == @flown.sales.map(sale => sale.offer) and @shortlists.size == @flown.crowd.size
  claim every at, choices in @shortlists { is_shortlist(choices, @flown.crowd[at], @offers) }

spec fn is_shortlist(choices: [Size], traveler: Traveler, offers: [Offer]) -> Bool {
  opaque

  (every at in choices { at < offers.size and suits(offers[at], traveler) })
    and (every at, offer in offers {
      if suits(offer, traveler) { choices.has(at) }
    })
    and every later in 0..choices.size {
      every earlier in 0..later {
        (fare_and_time(offers[choices[earlier]], traveler), choices[earlier])
          <= (fare_and_time(offers[choices[later]], traveler), choices[later])
      }
    }
}

pub fn Rebooking.new(flown: Day) -> Rebooking {
  claim result.flown == flown

  offers = flown.sales.map(sale => sale.offer)
  by_journey = booking.index(offers)
  shortlists = flown.crowd.map(traveler => shortlist(traveler, offers, by_journey))
  Rebooking { flown, offers, shortlists }
}

// As at the desk, the earlier of two offers that are just as good comes first.
fn shortlist(traveler: Traveler, offers: [Offer], by_journey: [List<Size>]) -> List<Size> {
  proved require booking.is_index(by_journey, offers)
  claim is_shortlist(result, traveler, offers)

  by_journey[cities.pair(traveler.from, traveler.to)]
    .filter(at => burden(offers[at], traveler) <= traveler.limit)
    .sorted_by(at => (burden(offers[at], traveler), at))
}

// `withdrawn` has positions in the day's flights. They cost nothing, but the gates stay rented.
pub fn Rebooking.profit_without(self, withdrawn: [Size]) -> Int {
  claim result == profit_of(@flown, withdrawn)

  var profit = @tickets_without(withdrawn).sum(ticket => @offers[ticket].fare) - @flown.gate_rent
  for leg, flight in @flown.flights {
    if not withdrawn.has(leg) { profit -= day.cost(flight) }
  }

  profit
}

fn Rebooking.tickets_without(self, withdrawn: [Size]) -> List<Size> {
  claim result == bought_by(@flown.crowd, @offers, @flown.flights, withdrawn)

  var free = List.filled_by(@flown.flights.size, leg => if withdrawn.has(leg) {
    0
  } else {
    @flown.flights[leg].model.seats
  })

  var tickets = List<Size>()
  for done, choices in @shortlists {
    invariant tickets == bought_by(@flown.crowd[..done], @offers, @flown.flights, withdrawn)
    invariant free == unsold(tickets, @offers, @flown.flights, withdrawn)

    found = choices.first_where(at => @offers[at].legs.all(leg => free[leg] > 0))
    proof first_is_best(choices, @flown.crowd[done], @offers, free)
    prove found == best_for(@flown.crowd[done], @offers, free)
    prove @flown.crowd[..done + 1][..done] == @flown.crowd[..done]
    ticket = found else continue
    spec before = free
    for at, leg in @offers[ticket].legs {
      invariant free.size == before.size and every other, seats in free {
        seats == before[other] - if @offers[ticket].legs[..at].has(other) { 1 } else { 0 }
      }

      free[leg] -= 1
    }

    tickets.push(ticket)
  }

  tickets
}

proof fn first_is_best(choices: [Size], traveler: Traveler, offers: [Offer], free: [Int]) {
  require is_shortlist(choices, traveler, offers)
  claim match choices.first_where(at => has_seats(offers[at], free)) {
    some(first) => best_for(traveler, offers, free) is some(best) and best == first
    none => best_for(traveler, offers, free) is none
  }

  place = choices.find_where(at => has_seats(offers[at], free)) else {
    prove every at, offer in offers { not (suits(offer, traveler) and has_seats(offer, free)) }
    return
  }

  first = choices[place]
  prove every at, offer in offers {
    if suits(offer, traveler) and has_seats(offer, free) {
      (fare_and_time(offers[first], traveler), first) <= (fare_and_time(offer, traveler), at)
    }
  }
}
