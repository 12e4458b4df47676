// What it costs to turn the airline that flew yesterday into the one that's planned. Only the two
// ends count, so changing one's mind before take-off is free.
import ./aircraft { Model, Name }
import ./airline { Airline }
import ./airports
import ./cities { City, hub }
import ./clock
import ./day
import ./plane { Flight, Plane, is_unbroken, turnaround }

pub const resale_percent = 75

fn resale(price: Int) -> Int { price * resale_percent / 100 }

// The bill is negative if more is sold than bought.
pub fn bill(owned: Airline, plan: Airline) -> Int {
  planes = price_of_bought(owned, plan) - resale(price_of_sold(owned, plan))
  planes + price_of_slots(owned, plan) + positioning_flights(owned, plan).sum(day.running_cost)
}

fn price_of_slots(owned: Airline, plan: Airline) -> Int {
  City.all.sum(city => {
    price = (plan.departures_from(city) - owned.departures_from(city)) * airports.slot_price(city)
    if price < 0 { resale(price) } else { price }
  })
}

fn price_of_bought(owned: Airline, plan: Airline) -> Int {
  plan.planes.filter(plane => not owned.includes(plane)).sum(plane => plane.model.price)
}

// What they'd cost new.
fn price_of_sold(owned: Airline, plan: Airline) -> Int {
  owned.planes.filter(plane => not plan.includes(plane)).sum(plane => plane.model.price)
}

// The plane that buying a model adds to the plan. It's none if the hangar is full.
pub fn for_sale(owned: Airline, plan: Airline, model: Model) -> Plane? {
  claim (result is none) == every name: Name { plan.plane(name) is not none }
  claim if result is some(it) {
    it.model == model and it.stops.is_empty() and plan.plane(it.name) is none
  }

  // While a sold plane's name is free, buying her model brings her back where she last landed, or
  // else another such plane that's before her in the fleet.
  claim every sold in owned.planes {
    if sold.model == model and plan.plane(sold.name) is none {
      result is some(it) and Int(it.name) <= Int(sold.name) and any kept in owned.planes {
        (kept.name, kept.model, kept.home) == (it.name, it.model, it.home)
      }
    }
  }

  // A new plane doesn't stand in a sold one's way while there's any other name for her.
  claim every name: Name {
    if result is some(it) and plan.plane(name) is none and owned.plane(name) is none {
      every sold in owned.planes { sold.name != it.name or sold.model == model }
    }
  }

  free = Name.all.filter(name => plan.plane(name) is none)
  if owned.planes.first_where(it => it.model == model and free.has(it.name)) is some(sold) {
    return Plane(sold.name, model, sold.home)
  }

  name = free.first_where(it => owned.plane(it) is none) else try free.first()
  Plane(name, model, hub)
}

// The empty flights that take planes from where they last landed to where the plan begins.
pub fn positioning_flights(owned: Airline, plan: Airline) -> List<Flight> {
  // With these, each plane that's kept carries on from where yesterday's timetable ended.
  claim every today in plan.planes { carries_on(today, owned, result) }
  claim result.sum(day.running_cost) == plan.planes.sum(today => positioning_cost(owned, today))

  var flights = List<Flight>()
  for at, today in plan.planes {
    invariant flights.sum(day.running_cost)
      == plan.planes[..at].sum(it => positioning_cost(owned, it))
    invariant every i in 0..at { carries_on(plan.planes[i], owned, flights) }
    invariant every flight in flights {
      any i in 0..at { plan.planes[i].name == flight.plane }
    }

    prove flights.filter(it => it.plane == today.name).is_empty()
    if owned.parked(today) is some(city) and today.positioning_flight(city) is some(flight) {
      flights.push(flight)
    }
  }

  flights
}

spec fn positioning_cost(owned: Airline, today: Plane) -> Int {
  city = owned.parked(today) else return 0
  if today.positioning_flight(city) is some(flight) { day.running_cost(flight) } else { 0 }
}

spec fn carries_on(today: Plane, owned: Airline, before_dawn: [Flight]) -> Bool {
  every yesterday in owned.planes {
    if yesterday.name == today.name and yesterday.model == today.model {
      own = before_dawn.filter(it => it.plane == today.name)
      is_unbroken(own, yesterday.home, today.home)
        and every flight in own { flight.arrives + turnaround <= clock.opening }
    }
  }
}

// What the planes and slots would sell for.
pub fn resale_value(owned: Airline) -> Int { -bill(owned, Airline()) }

// A plane with no flights costs her full price if she's new. If she was sold today and comes back
// where she landed, she costs the three quarters that she sold for.
pub proof fn costs_what_she_sold_for(owned: Airline, plan: Airline, bought: Plane) {
  require plan.plane(bought.name) is none, bought.stops.is_empty()
  require not owned.includes(bought) or owned.parked(bought) == bought.home
  claim if plan.with_plane(bought) returns more {
    bill(owned, more) - bill(owned, plan)
      == if owned.includes(bought) { bought.model.price * 3 / 4 } else { bought.model.price }
  }

  // She needs no slots and no empty flight, so only the planes' part of the bill changes.
  more = plan.with_plane(bought)
  prove plan.planes.filter(it => it.name != bought.name) == plan.planes
  prove is_permutation(more.planes, plan.planes + [bought])
  prove every city: City { more.departures_from(city) == plan.departures_from(city) }
  prove price_of_slots(owned, more) == price_of_slots(owned, plan)
  prove more.planes.sum(it => positioning_cost(owned, it))
    == plan.planes.sum(it => positioning_cost(owned, it))
  prove price_of_bought(owned, more) - price_of_bought(owned, plan)
    == if owned.includes(bought) { 0 } else { bought.model.price }
  prove every it in owned.planes {
    more.includes(it) == (plan.includes(it) or (it.name, it.model) == (bought.name, bought.model))
  }

  // If she's one of yesterday's, she's the only one that's no longer among those sold.
  if owned.planes.find_where(it => it.name == bought.name and it.model == bought.model)
      is some(at) {
    others = owned.planes.without(at)
    prove every it in others { it.name != bought.name }
    prove others.sum(it => price_if_sold(plan, it)) == others.sum(it => price_if_sold(more, it))
    sum_without(owned.planes, at, it => price_if_sold(plan, it))
    sum_without(owned.planes, at, it => price_if_sold(more, it))
    prove price_of_sold(owned, plan) == owned.planes.sum(it => price_if_sold(plan, it))
    prove price_of_sold(owned, more) == owned.planes.sum(it => price_if_sold(more, it))
    prove price_of_sold(owned, plan) == price_of_sold(owned, more) + bought.model.price
    prove bought.model.price % 4 == 0 and price_of_sold(owned, more) >= 0
    prove resale(price_of_sold(owned, plan))
      == resale(price_of_sold(owned, more)) + bought.model.price * 3 / 4
  } else {
    prove price_of_sold(owned, plan) == price_of_sold(owned, more)
  }
}

spec fn price_if_sold(plan: Airline, plane: Plane) -> Int {
  if plan.includes(plane) { 0 } else { plane.model.price }
}
