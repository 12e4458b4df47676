// Who wants to go where on a day, and how much trouble they'll take over it.
import random
import ./cities { City, distance }
import ./clock { hour }
import ./fares
import ./season { Outlook }

// `share` is out of a hundred travelers.
pub table Kind | share: F64 | cents_per_minute: Int {
  business     | 25.0       | 110
  family       | 45.0       | 45
  backpacker   | 30.0       | 18
}

// `wanted` is when they'd like to leave. `limit` is what going by boat would cost them, in cents,
// counting their time. They won't fly for more.
pub data Traveler { from: City, to: City, kind: Kind, wanted: Int, limit: Int }

// How popular each hour is for setting out, from the opening on.
const hour_weights = [2.0, 4.0, 4.0, 3.0, 2.0, 2.0, 2.0, 2.0, 2.0, 2.0, 3.0, 4.0, 4.0, 2.0, 1.0]

// Fewer people think of flying a shorter way than this.
const boat_range_km = 500

// This scales all demand. It starts so low that few pairs of cities can fill a plane by themselves,
// which is what makes a hub pay.
const wanderlust = 0.4

const festival_boost = 2.0

// About how many people want to make this journey on a day.
pub fn demand(from: City, to: City, outlook: Outlook) -> F64 {
  reach = F64(min(distance(from, to), boat_range_km)) / F64(boat_range_km)
  boost = if outlook.festival == from or outlook.festival == to { festival_boost } else { 1.0 }
  F64(from.size * to.size * outlook.percent) / 100.0 * wanderlust * reach * boost
}

// A day's travelers, in the order that they come to buy. The same seed gives the same people.
pub fn crowd(seed: Int, outlook: Outlook) -> List<Traveler> {
  var rng = random.new(seed), people = List<Traveler>()
  for from in City.all {
    for to in City.all {
      count = (demand(from, to, outlook) * (0.85 + 0.3 * rng.float())).round().to_int_clamped()
      for _ in 0..count { people.push(traveler(edit rng, from, to)) }
    }
  }

  rng.shuffle(edit people)
  people
}

fn traveler(edit rng: random.Rng, from: City, to: City) -> Traveler {
  kind = Kind.all[pick(edit rng, Kind.all.map(it => it.share))]
  wanted = clock.opening + pick(edit rng, hour_weights) * hour + rng.below(hour)
  budget = fares.standard_fare(from, to) * rng.between(65, 135)
  patience = distance(from, to) / 8 + rng.between(hour, 4 * hour)
  Traveler { from, to, kind, wanted, limit: budget + patience * kind.cents_per_minute }
}

fn pick(edit rng: random.Rng, weights: [F64]) -> Int {
  rng.weighted(weights) else panic("the weights are positive")
}
