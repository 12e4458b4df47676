// What a journey costs. This file keeps the rule that each fare divides exactly among its legs.
import ./cities { City, Route, distance }
import ./plane { Flight }

const boarding_fare = 40
const cents_per_km = 14

// A fare is this many percent lower for each change of planes.
const change_discount = 10

pub const lowest_level = 60
pub const highest_level = 160

// A route's price, as a percentage of the standard fare.
pub type Level = Int where lowest_level <= it <= highest_level

pub type Levels = Map<Route, Level>

pub fn level_of(levels: Levels, route: Route) -> Level { levels.get(route) else 100 }

pub fn standard_fare(from: City, to: City) -> Size {
  claim result > 0

  boarding_fare + distance(from, to) * cents_per_km / 100
}

// The fare goes by the distance between a journey's ends, so a detour earns nothing. Each leg's
// route has a say in the price, in proportion to its weight.
pub fn fare_for(legs: [Flight], levels: Levels) -> Size {
  require legs.size > 0

  // If its routes are all at one level, a journey costs that much of the standard fare, less a
  // tenth for one change and a fifth for two.
  spec level = level_of(levels, legs[0].route())
  spec is_one_level = every leg in legs { level_of(levels, leg.route()) == level }
  claim if is_one_level {
    result == standard_fare(legs[0].from, legs[legs.size - 1].to) * level * (11 - legs.size) / 1000
  }

  weighted_levels = legs.sum(leg => weight(leg) * level_of(levels, leg.route()))
  percent_paid = 100 - change_discount * (legs.size - 1)
  standard = standard_fare(legs[0].from, legs[legs.size - 1].to)
  prove if is_one_level { weighted_levels == level * legs.sum(weight) } by {
    sum_scaled(legs, level, weight, leg => weight(leg) * level_of(levels, leg.route()))
  }

  proof cancels(standard * level * (11 - legs.size), 1000, 10 * legs.sum(weight))
  standard * weighted_levels * percent_paid / (legs.sum(weight) * 100 * 100)
}

proof fn cancels(top: Int, bottom: Int, factor: Int) {
  claim if bottom > 0 and factor > 0 { top * factor / (bottom * factor) == top / bottom }
}

// A leg counts for its length, so a short hop gets little of a long journey's fare.
pub fn weight(leg: Flight) -> Size { distance(leg.from, leg.to) }

// Divides a fare into whole dollars by weight. What rounding takes from one share is carried to the
// next, so nothing is lost.
pub fn divide(fare: Size, weights: [Size]) -> List<Int> {
  require weights.sum() > 0
  claim result.size == weights.size and result.sum() == fare

  // No leg is charged for carrying someone, or is a whole dollar from its exact proportion.
  claim every at in 0..weights.size { is_fair(result[at], fare, weights[at], weights.sum()) }
  claim every at in 0..weights.size { result[at] == share_at(at, fare, weights) }

  whole: Int = weights.sum()
  var shares = List<Int>(), carried = 0
  for at, part in weights {
    invariant 0 <= carried < whole and shares.sum() * whole + carried == fare * weights[..at].sum()

    due = fare * part + carried
    prove due / whole == share_at(at, fare, weights) by {
      is_quotient(shares.sum(), fare * weights[..at].sum(), whole)
    }

    shares.push(due / whole)
    carried = due % whole
  }

  shares
}

spec fn is_fair(share: Int, fare: Int, part: Int, whole: Int) -> Bool {
  share >= 0 and (share - 1) * whole < fare * part < (share + 1) * whole
}

// The legs up to any point get their exact part of the fare between them, rounded down.
pub spec fn share_at(at: Int, fare: Int, weights: [Size]) -> Int {
  opaque

  if not 0 <= at < weights.size or weights.sum() == 0 { return 0 }
  fare * weights[..at + 1].sum() / weights.sum() - fare * weights[..at].sum() / weights.sum()
}

proof fn is_quotient(quotient: Int, top: Int, bottom: Int) {
  claim if top >= 0 and 0 <= top - quotient * bottom < bottom { top / bottom == quotient }
}
