// A slow, plain model of waves, which works from bounds on each flight and never pushes one.
import json
import random
import ./aircraft { Model }
import ./airline { Airline }
import ./cities { City }
import ./clock { Wave }
import ./generators { any_airline }
import ./plane { Plane }
import ./purchases
import ./samples { first_forecast }
import ./scheduling
import ./trips
import ./waves

// `held` is a departure that can't give way.
pub data Leg { from: City, to: City, departs: Int, minutes: Int, wave: Int?, held: Int? = none }

pub fn legs_of(plane: Plane) -> List<Leg> {
  List.filled_by(plane.stops.size, at => {
    flight = plane.flight(at)
    Leg {
      from: flight.from,
      to: flight.to,
      departs: flight.departs,
      minutes: flight.minutes(),
      wave: plane.stops[at].wave.map(it => Int(it)),
    }
  })
}

fn fixed_time(leg: Leg) -> Int? {
  wave = leg.wave else return leg.held
  if leg.from == :halfway { wave } else { wave - 30 - leg.minutes }
}

pub fn busy(legs: [Leg]) -> Int { legs.sum(leg => leg.minutes + 30) }

// The earliest and the latest that a leg could leave.
fn bounds(legs: [Leg], at: Size) -> (Int, Int) {
  var low = 6 * 60 + busy(legs[..at]), high = 23 * 60 + 30 - busy(legs[at..])
  for other, leg in legs {
    time = fixed_time(leg) else continue
    if other <= at { low = max(low, time + busy(legs[other..at])) }
    if other >= at { high = min(high, time - busy(legs[at..other])) }
  }

  (low, high)
}

// Each leg goes to the nearest time that it can have. It's none if one can have no time.
pub fn settled(legs: [Leg]) -> List<Leg>? {
  var found = List<Leg>()
  for at, leg in legs {
    (low, high) = bounds(legs, at)
    if low > high or (leg.wave is not none and not [leg.from, leg.to].has(:halfway)) { return none }
    found.push(Leg { ..leg, departs: leg.departs.clamp(low, high), held: none })
  }

  found
}

fn rewaved(plane: Plane, from: Int, to: Int) -> List<Leg>? {
  settled(legs_of(plane).map(leg => if leg.wave == from { Leg { ..leg, wave: to } } else { leg }))
}

fn replaced<T: Copy>(items: [T], at: Size, item: T) -> List<T> {
  items[..at] + [item] + items[at + 1..]
}

test "any flight joins any wave just if it fits, and the others only give way" (seed: u32) {
  plan = any_airline(seed)
  for plane in plan.planes {
    for at, leg in legs_of(plane) {
      for wave in plan.waves {
        expect scheduling.joined(plane, at, wave).map(it => legs_of(it))
          == settled(replaced(legs_of(plane), at, Leg { ..leg, wave: Int(wave) }))
      }
    }
  }
}

test "any loose flight goes as far as it can without pushing one in a wave" (seed: u32, steps: i8) {
  for plane in any_airline(seed).planes {
    for at, leg in legs_of(plane) {
      if leg.wave is not none { continue }
      (low, high) = bounds(legs_of(plane), at)
      held = (leg.departs + 5 * Int(steps)).clamp(low, high)
      expect legs_of(scheduling.moved(plane, at, 5 * Int(steps)))
        == settled(replaced(legs_of(plane), at, Leg { ..leg, held }))
    }
  }
}

test "any wave goes to the nearest time that it can have, and just the planes that stop it are named" (
  seed: u32,
  steps: i8,
) {
  plan = any_airline(seed)
  for at, wave in plan.waves {
    first = if at == 0 { 6 * 60 } else { plan.waves[at - 1] + 30 }
    last = plan.waves.get(at + 1).map(next => next - 30) else (23 * 60)
    wanted = wave + 5 * Int(steps)
    time = range_of(first, last)
        .filter(it => plan.planes.all(plane => rewaved(plane, wave, it) is not none))
        .min_by(it => (it - wanted).abs())
      else panic("it can stay where it is")
    move = waves.moved(plan, :wave(at), 5 * Int(steps))
    expect move.plan.waves == replaced(plan.waves, at, Wave(time))
    expect move.plan.planes.map(it => some(legs_of(it)))
      == plan.planes.map(plane => rewaved(plane, wave, time))
    next = (time + (wanted - time).clamp(-5, 5)).clamp(6 * 60, 23 * 60)
    expect move.stopped_by
      == plan.planes.filter(plane => rewaved(plane, wave, next) is none).map(plane => plane.name)
  }
}

fn range_of(first: Int, last: Int) -> List<Int> {
  List.filled_by((last - first) / 5 + 1, at => first + 5 * at)
}

test "any plane can be another model just if that can keep its waves" (seed: u32, model: Model) {
  for plane in any_airline(seed).planes {
    legs = legs_of(plane).map(leg => Leg { ..leg, minutes: model.minutes(leg.from, leg.to) })
    expect scheduling.with_model(plane, model).map(it => it.stops.map(stop => stop.wave))
      == settled(legs).map(_ => plane.stops.map(stop => stop.wave))
  }
}

// The day with a loose trip before the leg at `at`, which leaves as soon as the plane is ready, or
// sooner if it must.
fn with_trip(plane: Plane, at: Size, from: City, to: City) -> List<Leg>? {
  legs = legs_of(plane)
  out = Leg { from, to, departs: 0, minutes: plane.model.minutes(from, to), wave: none }
  longer = legs[..at] + [out, Leg { ..out, from: to, to: from }] + legs[at..]
  ready = legs[..at].last().map(leg => leg.departs + leg.minutes + 30) else (6 * 60)
  settled(replaced(longer, at, Leg { ..out, held: min(ready, bounds(longer, at).1) }))
}

// How many flights the trip moves, its place, and the day that it makes.
fn best_trip(plane: Plane, from: City, to: City) -> (Int, Int, List<Leg>)? {
  legs = legs_of(plane)
  var best: (Int, Int, List<Leg>)? = none
  for at in 0..=legs.size {
    if from == to or legs[at % legs.size].from != from { continue }
    day = with_trip(plane, at, from, to) else continue
    var moved = 0
    for other, leg in day[..at] + day[at + 2..] {
      if leg.departs != legs[other].departs { moved += 1 }
    }

    if moved < (best?.0 else Int.max_value()) { best = (moved, at, day) }
  }

  best
}

// Each day is filled a trip at a time, since it's in a tight one that pushed flights take each
// other's times.
test "any loose trip goes at the first place where it moves the fewest flights, and says how many" (
  seed: u32,
) {
  var rng = random.new(seed)
  for start in any_airline(seed).planes {
    var plane = start
    for _ in 0..4 {
      from = plane.stops[rng.below(plane.stops.size)].city
      for to in City.all {
        found = trips.loose(plane, from, to)
        expect found.map(it => (it.flights_moved(plane), Int(it.out), legs_of(it.plane)))
          == best_trip(plane, from, to)
      }

      plane = trips.loose(plane, from, City.all[rng.below(12)])?.plane else plane
    }
  }
}

test "over a long run of the old edits, a flight only leaves its wave when the rules say" (
  seed: u32,
) {
  var rng = random.new(seed), plan = any_airline(seed)
  for _ in 0..40 {
    plane = plan.planes[rng.below(plan.planes.size)]
    legs = legs_of(plane)
    if legs.is_empty() { continue }
    at = rng.below(legs.size)
    (found, touched): (Plane?, List<Int>) = match rng.below(5) {
      0 => (scheduling.without_stop(plane, at), [at, (at + legs.size - 1) % legs.size])
      1 => (scheduling.first_flight_last(plane), [0])
      2 => (scheduling.last_flight_first(plane), [legs.size - 1])
      else => (trips.loose(plane, legs[at].from, City.all[rng.below(12)])?.plane, [])
    }

    changed = found else continue
    expect legs_of(changed).filter(leg => leg.wave is not none)
      == legs.filter(leg => leg.wave is not none and touched.all(other => legs[other] != leg))
    plan = plan.with_plane(changed)
    expect json.try_decode<Airline>(json.encode(plan)) == plan
  }
}

// The legs in order of time, if each leaves from where the last landed and none has to move.
fn as_they_are(legs: [Leg]) -> List<Leg>? {
  day = legs.sorted_by(leg => leg.departs)
  is_loop = every at in 0..day.size { day[at].to == day[(at + 1) % day.size].from }
  is_spaced = every at in 1..day.size {
    day[at - 1].departs + day[at - 1].minutes + 30 <= day[at].departs
  }

  if is_loop and is_spaced { day } else { none }
}

test "any plane is offered just the trips in waves that the rules give" (seed: u32, to: City) {
  plan = any_airline(seed)
  lighter = plan.planes.filter_map(plane => scheduling.without_round_trip(plane, 0))
  for plane in plan.planes + lighter + [Plane(:hope, :curlew, :lorrimer)] {
    minutes = plane.model.minutes(:halfway, to)
    outs =
      plan.waves.map(wave => Leg { from: :halfway, to, departs: wave, minutes, wave: Int(wave) })
    backs = plan.waves.map(wave => Leg {
      from: to,
      to: :halfway,
      departs: wave - 30 - minutes,
      minutes,
      wave: Int(wave),
    })

    var pairs = List<(Leg?, Leg?)>()
    for out in outs {
      pairs.push((out, backs.first_where(it => it.departs >= out.departs + minutes + 30)))
    }

    if plane.home == :halfway or plane.stops.is_empty() {
      pairs.push(
        (
          outs.last_where(it => it.departs + minutes <= 23 * 60),
          backs.first_where(it => it.departs >= 6 * 60),
        )
      )
    }

    var expected = List<List<Leg>>()
    for at, pair in pairs {
      (some(out), some(back)) = pair else continue
      day = as_they_are(legs_of(plane) + [out, back]) else continue
      is_night = day[0] == back and day[day.size - 1] == out
      is_trip = if at < outs.size {
        day.find(back) == day.find(out).map(it => it + 1)
      } else {
        is_night
      }

      if is_trip and to != :halfway { expected.push(day) }
    }

    expect trips.in_waves(plane, plan.waves, to).map(trip => legs_of(trip.plane)) == expected
  }
}

test "the same flights sell the same tickets and cost the same, in waves or loose" (seed: u32) {
  plan = any_airline(seed)
  var loose = plan
  for wave in plan.waves { loose = loose.without_wave(wave) }
  expect first_forecast(plan) == first_forecast(loose)
  expect purchases.bill(loose, plan) == 0
  expect purchases.bill(Airline(), plan) == purchases.bill(Airline(), loose)
}
