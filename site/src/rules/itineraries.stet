// The search for every way to get somewhere. An itinerary is a list of legs, and a leg is a
// position in the day's list of flights.
import ./cities { City }
import ./plane { Flight }

// The least time that a traveler needs between landing and taking off again.
pub const change_time = 30

pub type Legs = List<Size>

// Each leg leaves from where the one before landed, with enough time to change.
pub spec fn is_connected(flights: [Flight], legs: [Size]) -> Bool {
  legs.size > 0 and (every leg in legs { leg < flights.size }) and every at in 1..legs.size {
    flights[legs[at]].from == flights[legs[at - 1]].to
      and flights[legs[at]].departs - flights[legs[at - 1]].arrives >= change_time
  }
}

// No leg lands in a city that an earlier one left.
pub spec fn never_doubles_back(flights: [Flight], legs: [Size]) -> Bool {
  every at in 1..legs.size {
    every earlier in 0..at { flights[legs[earlier]].from != flights[legs[at]].to }
  }
}

pub fn connects(inbound: Flight, onward: Flight) -> Bool {
  onward.from == inbound.to and inbound.arrives + change_time <= onward.departs
}

spec fn is_sensible(flights: [Flight], legs: [Size]) -> Bool {
  is_connected(flights, legs) and never_doubles_back(flights, legs)
}

// Finds every itinerary of up to three legs, which is as many as a traveler will put up with.
pub fn search(flights: [Flight]) -> List<Legs> {
  claim every legs in result { legs.size <= 3 and is_sensible(flights, legs) }
  claim every legs: Legs {
    if legs.size <= 3 and is_sensible(flights, legs) { result.has(legs) }
  }

  nonstop: List<Legs> = List.filled_by(flights.size, leg => [leg])
  prove every legs: Legs {
    if legs.size == 1 and is_sensible(flights, legs) {
      nonstop[legs[0]] == legs and nonstop.has(legs)
    }
  }

  one_change = extended(flights, nonstop)

  // Nothing is missed, since a sensible itinerary is a shorter one with a leg added.
  prove every legs: Legs {
    if legs.size == 2 and is_sensible(flights, legs) { one_change.has(legs) }
  } by {
    extends_a_shorter_one(flights, legs)
  }

  two_changes = extended(flights, one_change)
  nonstop + one_change + two_changes
}

// Every way to add one more leg to one of these itineraries.
fn extended(flights: [Flight], shorter: [Legs]) -> List<Legs> {
  proved require every legs in shorter { is_sensible(flights, legs) }
  claim every legs in result { is_sensible(flights, legs) }
  claim every legs in result {
    any start in shorter { legs.size == start.size + 1 }
  }

  claim every legs in shorter {
    every next in 0..flights.size {
      if can_follow(flights, legs, next) { result.has(legs + [next]) }
    }
  }

  var longer = List<Legs>()
  for legs in shorter {
    for next in 0..flights.size {
      if can_follow(flights, legs, next) { longer.push(legs + [next]) }
    }
  }

  longer
}

fn can_follow(flights: [Flight], legs: [Size], next: Size) -> Bool {
  connects(flights[legs[legs.size - 1]], flights[next])
    and never_leaves(flights, legs, flights[next].to)
}

fn never_leaves(flights: [Flight], legs: [Size], city: City) -> Bool {
  every at in 0..legs.size { flights[legs[at]].from != city }
}

// A connection that's short by no more than this many minutes is worth pointing out.
const near_miss_minutes = 60

pub data NearMiss { inbound: Flight, onward: Flight, minutes_short: Int }

pub fn near_misses(flights: [Flight]) -> List<NearMiss> {
  var misses = List<NearMiss>()
  for inbound in flights {
    for onward in flights {
      if onward.from != inbound.to or onward.to == inbound.from { continue }
      minutes_short = inbound.arrives + change_time - onward.departs
      if 0 < minutes_short <= near_miss_minutes {
        misses.push(NearMiss { inbound, onward, minutes_short })
      }
    }
  }

  misses
}

proof fn extends_a_shorter_one(flights: [Flight], legs: [Size]) {
  claim if legs.size > 1 and is_sensible(flights, legs) {
    (start, last) = (legs[..legs.size - 1], legs[legs.size - 1])
    is_sensible(flights, start) and can_follow(flights, start, last) and start + [last] == legs
  }
}
