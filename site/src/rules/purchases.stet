// What it costs to turn the airline that flew yesterday into the one that's planned. Only the two
// ends count, so changing one's mind before take-off is free.
import ./airline { Airline }
import ./airports
import ./cities { City }
import ./day
import ./plane { Flight, Plane }

pub const resale_percent = 75

fn resale(price: Int) -> Int { price * resale_percent / 100 }

// The bill is negative if more is sold than bought.
pub fn bill(owned: Airline, plan: Airline) -> Int {
  planes = price_of_new_planes(owned, plan) - resale(price_of_new_planes(plan, owned))
  slots = City.all.sum(city => {
    price = (plan.departures_from(city) - owned.departures_from(city)) * airports.slot_price(city)
    if price < 0 { resale(price) } else { price }
  })

  planes + slots + positioning_flights(owned, plan).sum(day.running_cost)
}

fn price_of_new_planes(before: Airline, after: Airline) -> Int {
  after.planes.filter(plane => parked(plane, before) is none).sum(plane => plane.model.price)
}

// Where a plane last landed. It's none for a new plane, which is delivered to its first stop.
fn parked(plane: Plane, owned: Airline) -> City? {
  owned.planes.first_where(it => it.name == plane.name and it.model == plane.model)?.home
}

// The empty flights that take planes from where they last landed to where the plan begins.
pub fn positioning_flights(owned: Airline, plan: Airline) -> List<Flight> {
  plan.planes.filter_map(plane => plane.positioning_flight(try parked(plane, owned)))
}

// What the planes and slots would sell for.
pub fn resale_value(owned: Airline) -> Int { -bill(owned, Airline()) }
