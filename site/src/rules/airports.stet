// What airports charge for: slots, places in the timetable, and gates.
import ./cities { City }
import ./clock
import ./plane { Flight, Plane, turnaround }

// A slot is the right to one departure a day, and is bought once.
pub fn slot_price(city: City) -> Int { city.size * 400 }

pub fn is_peak(minute: Int) -> Bool { minute / clock.hour is 7..=8 | 17..=18 }

// A departure's place in the timetable is paid for every day.
pub fn place_fee(departs: Int) -> Int {
  if is_peak(departs) { peak_fee } else { off_peak_fee }
}

pub const peak_fee = 600
pub const off_peak_fee = 350

// An airport's first gate is cheap. The second costs `gate_step` a day, the third twice that, and
// so on.
pub const first_gate_rent = 200
pub const gate_step = 1000

pub fn gate_rent(gates: Int) -> Int {
  if gates == 0 { 0 } else { first_gate_rent + gate_step * gates * (gates - 1) / 2 }
}

// A plane holds a gate from `from` until just before `until`.
pub data Stay { from: Int, until: Int }

pub fn Stay.covers(self, minute: Int) -> Bool { @from <= minute < @until }

// The times that planes stand at a city's gates. At night they're towed away, so a plane holds its
// gate for one turnaround before its first flight, and one after its last.
pub fn stays_at(city: City, planes: [Plane]) -> List<Stay> {
  planes.map(plane => plane.flights()).flat_map(flights => stays_of(flights, city))
}

fn stays_of(flights: [Flight], city: City) -> List<Stay> {
  var stays = List<Stay>()
  if flights.first() is some(first) and first.from == city {
    stays.push(Stay { from: first.departs - turnaround, until: first.departs })
  }

  for at, flight in flights {
    if flight.to != city { continue }
    until = flights.get(at + 1)?.departs else (flight.arrives + turnaround)
    stays.push(Stay { from: flight.arrives, until })
  }

  stays
}

pub fn planes_at(minute: Int, stays: [Stay]) -> Int { stays.count(stay => stay.covers(minute)) }

// Gates are rented by the day, so the busiest minute sets the number.
pub fn gates_needed(stays: [Stay]) -> Int {
  claim every minute: Int { planes_at(minute, stays) <= result }
  claim result == 0 or any stay in stays { planes_at(stay.from, stays) == result }

  busiest = stays.max_by(stay => planes_at(stay.from, stays)) else return 0
  gates = planes_at(busiest.from, stays)
  prove every minute: Int { planes_at(minute, stays) <= gates } by {
    is_busiest_as_a_plane_arrives(minute, stays)
  }

  gates
}

proof fn is_busiest_as_a_plane_arrives(minute: Int, stays: [Stay]) {
  claim planes_at(minute, stays) == 0
    or any stay in stays { planes_at(minute, stays) <= planes_at(stay.from, stays) }

  // Everyone who's there now was there when the last of them came.
  last = stays.filter(stay => stay.covers(minute)).max_by(stay => stay.from) else return
  prove every stay in stays {
    if stay.covers(minute) { stay.covers(last.from) }
  }
}

// Gives each stay the first gate that's free, and returns the stays of each gate.
pub fn by_gate(stays: [Stay]) -> List<List<Stay>> {
  var gates = List<List<Stay>>()
  for stay in stays.sorted_by(it => it.from) {
    match gates.find_where(gate => gate.all(other => other.until <= stay.from)) {
      some(free) => gates[free].push(stay)
      none => gates.push([stay])
    }
  }

  gates
}

// How much of the working day the gates stand empty.
pub fn percent_empty(stays: [Stay]) -> Int {
  available = gates_needed(stays) * (clock.curfew - clock.opening + 2 * turnaround)
  if available == 0 { return 100 }
  100 - stays.sum(stay => stay.until - stay.from) * 100 / available
}
