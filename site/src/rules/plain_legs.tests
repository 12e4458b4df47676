// A slow, plain model of a plane's day, which works from bounds on each flight and never pushes
// one. The plain models of waves, of trips and of handovers are built on it.
import ./cities { City }
import ./plane { Plane }

// `held` is a departure that can't give way.
pub data Leg { from: City, to: City, departs: Int, minutes: Int, wave: Int?, held: Int? = none }

pub fn legs_of(plane: Plane) -> List<Leg> {
  List.filled_by(plane.stops.size, at => {
    flight = plane.flight(at)
    Leg {
      from: flight.from,
      to: flight.to,
      departs: flight.departs,
      minutes: flight.minutes(),
      wave: plane.stops[at].wave.map(it => Int(it)),
    }
  })
}

fn fixed_time(leg: Leg) -> Int? {
  wave = leg.wave else return leg.held
  if leg.from == :halfway { wave } else { wave - 30 - leg.minutes }
}

pub fn busy(legs: [Leg]) -> Int { legs.sum(leg => leg.minutes + 30) }

// The earliest and the latest that a leg could leave.
pub fn bounds(legs: [Leg], at: Size) -> (Int, Int) {
  var low = 6 * 60 + busy(legs[..at]), high = 23 * 60 + 30 - busy(legs[at..])
  for other, leg in legs {
    time = fixed_time(leg) else continue
    if other <= at { low = max(low, time + busy(legs[other..at])) }
    if other >= at { high = min(high, time - busy(legs[at..other])) }
  }

  (low, high)
}

// Each leg goes to the nearest time that it can have. It's none if one can have no time.
pub fn settled(legs: [Leg]) -> List<Leg>? {
  var found = List<Leg>()
  for at, leg in legs {
    (low, high) = bounds(legs, at)
    if low > high or (leg.wave is not none and not [leg.from, leg.to].has(:halfway)) { return none }
    found.push(Leg { ..leg, departs: leg.departs.clamp(low, high), held: none })
  }

  found
}

pub fn replaced<T: Copy>(items: [T], at: Size, item: T) -> List<T> {
  items[..at] + [item] + items[at + 1..]
}
