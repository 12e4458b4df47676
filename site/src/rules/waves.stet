// Waves, which tie the flights of several planes together: moving them, and who changes in them.
import ./aircraft { Name }
import ./airline { Airline }
import ./cities { hub }
import ./clock { Wave }
import ./day { Day }
import ./itineraries
import ./plane { Flight, Plane }
import ./report { Transfer }
import ./scheduling
import ./travelers { Traveler }

// Something that can be picked and moved: a flight by its place in its plane's day, or a wave by
// its place among the waves. No move changes those places.
pub type Piece = flight(Name, Size) | wave(Size)

// `stopped_by` has the planes that kept a wave from going as far as was wanted.
pub data Move { plan: Airline, stopped_by: List<Name> = [] }

// A flight that's in a wave moves the whole wave.
pub fn moved(plan: Airline, piece: Piece, minutes: Int) -> Move {
  match piece {
    :wave(at) => moved_wave(plan, plan.waves[at], minutes)
    :flight(name, at) => {
      plane = plan.plane(name) else panic("the flight is one of the plan's")
      match plane.stops[at].wave {
        some(wave) => moved_wave(plan, wave, minutes)
        none => Move { plan: plan.with_plane(scheduling.moved(plane, at, minutes)) }
      }
    }
  }
}

fn moved_wave(plan: Airline, wave: Wave, minutes: Int) -> Move {
  others = plan.without_wave(wave)
  members = plan.planes.filter(plane => plane.stops.any(stop => stop.wave == wave))
  var time = wave, stopped_by = List<Name>()
  for _ in 0..minutes.abs() / clock.step {
    next = Wave.of(time + if minutes < 0 { -clock.step } else { clock.step }) else break
    stopped_by = members
      .filter(plane => scheduling.with_wave_moved(plane, wave, next) is none)
      .map(plane => plane.name)
    if not stopped_by.is_empty() or not others.has_room_for(next) { break }
    time = next
  }

  var changed = others.with_wave(time) else panic("there was room at each step")
  for plane in members {
    changed = changed.with_plane(
      scheduling.with_wave_moved(plane, wave, time) else panic("it could fly each step")
    )
  }

  Move { plan: changed, stopped_by }
}

pub fn flights_in(plan: Airline, wave: Wave) -> List<Flight> {
  var found = List<Flight>()
  for plane in plan.planes {
    for at, stop in plane.stops {
      if stop.wave == wave { found.push(plane.flight(at)) }
    }
  }

  found
}

// The people who land on one of a wave's flights, and leave on another of them in another plane.
pub fn changes_among(members: [Flight], flown: Day) -> List<Transfer> {
  report.transfers(flown).filter(transfer => {
    (inbound, onward) = (flown.flights[transfer.inbound], flown.flights[transfer.onward])
    inbound.plane != onward.plane and members.has(inbound) and members.has(onward)
  })
}

// Whoever lands with a wave has time to change to any flight that leaves with it.
pub proof fn leaves_time_to_change(one: Plane, landing: Size, other: Plane, leaving: Size) {
  require landing < one.stops.size, leaving < other.stops.size
  require one.stops[landing].wave is not none, one.stops[landing].wave == other.stops[leaving].wave
  require one.flights()[landing].to == hub, other.flights()[leaving].from == hub
  claim itineraries.connects(one.flights()[landing], other.flights()[leaving])
}

// Waves only set times. The same flights sell the same tickets and cost the same, in waves or
// loose.
pub proof fn only_set_times(one: Airline, other: Airline, crowd: [Traveler]) {
  require one.flies_as(other)
  claim if day.fly(one, crowd) returns flown {
    if day.fly(other, crowd) returns again { flown == again }
  }

  prove every at, plane in one.planes { plane.flights() == other.planes[at].flights() }
  prove one.planes.map(plane => plane.flights()) == other.planes.map(plane => plane.flights())
  prove every city: cities.City { one.gates_at(city) == other.gates_at(city) }
  prove day.gate_rent_of(one) == day.gate_rent_of(other)
}
