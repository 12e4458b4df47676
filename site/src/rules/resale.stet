// Selling a day's seats again to the same travelers, with some of its flights withdrawn.
//
// One report can do that a hundred times, which is too slow at the desk. But how someone ranks the
// offers doesn't depend on which have seats, so here that's worked out once.
import ./booking { Offer, burden }
import ./cities
import ./day { Day }
import ./travelers { Traveler }

// `shortlists` has an item for each traveler: the offers that beat their boat, from the best down.
pub type Resale { flown: read Day, offers: List<Offer>, shortlists: List<List<Size>> }

pub fn Resale.new(flown: Day) -> Resale {
  offers = flown.sales.map(sale => sale.offer)
  by_journey = booking.index(offers)
  shortlists = flown.crowd.map(traveler => shortlist(traveler, offers, by_journey))
  Resale { flown, offers, shortlists }
}

// As at the desk, the earlier of two offers that are just as good comes first.
fn shortlist(traveler: Traveler, offers: [Offer], by_journey: [List<Size>]) -> List<Size> {
  by_journey[cities.pair(traveler.from, traveler.to)]
    .filter(at => burden(offers[at], traveler) <= traveler.limit)
    .sorted_by(at => (burden(offers[at], traveler), at))
}

// `withdrawn` has positions in the day's flights. They cost nothing, but the gates stay rented.
pub fn Resale.profit_without(self, withdrawn: [Size]) -> Int {
  var profit = @tickets_without(withdrawn).sum(ticket => @offers[ticket].fare) - @flown.gate_rent
  for leg, flight in @flown.flights {
    if not withdrawn.has(leg) { profit -= day.cost(flight) }
  }

  profit
}

fn Resale.tickets_without(self, withdrawn: [Size]) -> List<Size> {
  var free = List.filled_by(@flown.flights.size, leg => if withdrawn.has(leg) {
    0
  } else {
    @flown.flights[leg].model.seats
  })

  var tickets = List<Size>()
  for choices in @shortlists {
    ticket = choices.first_where(at => @offers[at].legs.all(leg => free[leg] > 0)) else continue
    for leg in @offers[ticket].legs { free[leg] -= 1 }
    tickets.push(ticket)
  }

  tickets
}
