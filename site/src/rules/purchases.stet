// What it costs to turn the airline that flew yesterday into the one that's planned. Only the two
// ends count, so changing one's mind before take-off is free.
import ./aircraft { Model, Name }
import ./airline { Airline }
import ./airports
import ./cities { City, hub }
import ./clock
import ./day
import ./plane { Flight, Plane, is_unbroken, turnaround }

pub const resale_percent = 75

fn resale(price: Int) -> Int { price * resale_percent / 100 }

// The bill is negative if more is sold than bought.
pub fn bill(owned: Airline, plan: Airline) -> Int {
  planes = price_of_new_planes(owned, plan) - resale(price_of_new_planes(plan, owned))
  slots = City.all.sum(city => {
    price = (plan.departures_from(city) - owned.departures_from(city)) * airports.slot_price(city)
    if price < 0 { resale(price) } else { price }
  })

  planes + slots + positioning_flights(owned, plan).sum(day.running_cost)
}

fn price_of_new_planes(before: Airline, after: Airline) -> Int {
  after.planes.filter(plane => before.parked(plane) is none).sum(plane => plane.model.price)
}

// The plane that buying a model adds to the plan. It's none if the hangar is full.
pub fn for_sale(owned: Airline, plan: Airline, model: Model) -> Plane? {
  claim (result is none) == every name: Name { plan.plane(name) is not none }
  claim if result is some(it) {
    it.model == model and it.stops.is_empty() and plan.plane(it.name) is none
  }

  // While a sold plane's name is free, buying her model brings her back where she last landed, or
  // else another such plane that's before her in the fleet.
  claim every sold in owned.planes {
    if sold.model == model and plan.plane(sold.name) is none {
      result is some(it) and Int(it.name) <= Int(sold.name) and any kept in owned.planes {
        (kept.name, kept.model, kept.home) == (it.name, it.model, it.home)
      }
    }
  }

  // A new plane doesn't stand in a sold one's way while there's any other name for her.
  claim every name: Name {
    if result is some(it) and plan.plane(name) is none and owned.plane(name) is none {
      every sold in owned.planes { sold.name != it.name or sold.model == model }
    }
  }

  free = Name.all.filter(name => plan.plane(name) is none)
  if owned.planes.first_where(it => it.model == model and free.has(it.name)) is some(sold) {
    return Plane(sold.name, model, sold.home)
  }

  name = free.first_where(it => owned.plane(it) is none) else try free.first()
  Plane(name, model, hub)
}

// The empty flights that take planes from where they last landed to where the plan begins.
pub fn positioning_flights(owned: Airline, plan: Airline) -> List<Flight> {
  // With these, each plane that's kept carries on from where yesterday's timetable ended.
  claim every today in plan.planes { carries_on(today, owned, result) }

  var flights = List<Flight>()
  for at, today in plan.planes {
    invariant every i in 0..at { carries_on(plan.planes[i], owned, flights) }
    invariant every flight in flights {
      any i in 0..at { plan.planes[i].name == flight.plane }
    }

    prove flights.filter(it => it.plane == today.name).is_empty()
    if owned.parked(today) is some(city) and today.positioning_flight(city) is some(flight) {
      flights.push(flight)
    }
  }

  flights
}

spec fn carries_on(today: Plane, owned: Airline, before_dawn: [Flight]) -> Bool {
  every yesterday in owned.planes {
    if yesterday.name == today.name and yesterday.model == today.model {
      own = before_dawn.filter(it => it.plane == today.name)
      is_unbroken(own, yesterday.home, today.home)
        and every flight in own { flight.arrives + turnaround <= clock.opening }
    }
  }
}

// What the planes and slots would sell for.
pub fn resale_value(owned: Airline) -> Int { -bill(owned, Airline()) }
