// Slow, plain models of the trips that a plane is offered, both loose and in waves.
import random
import ./cities { City }
import ./generators { any_airline }
import ./plain_legs { Leg, bounds, legs_of, replaced, settled }
import ./plane { Plane }
import ./scheduling
import ./trips

// The day with a loose trip before the leg at `at`, which leaves as soon as the plane is ready, or
// sooner if it must.
fn with_trip(plane: Plane, at: Size, from: City, to: City) -> List<Leg>? {
  legs = legs_of(plane)
  out = Leg { from, to, departs: 0, minutes: plane.model.minutes(from, to), wave: none }
  longer = legs[..at] + [out, Leg { ..out, from: to, to: from }] + legs[at..]
  ready = legs[..at].last().map(leg => leg.departs + leg.minutes + 30) else (6 * 60)
  settled(replaced(longer, at, Leg { ..out, held: min(ready, bounds(longer, at).1) }))
}

// How many flights the trip moves, its place, and the day that it makes.
fn best_trip(plane: Plane, from: City, to: City) -> (Int, Int, List<Leg>)? {
  legs = legs_of(plane)
  var best: (Int, Int, List<Leg>)? = none
  for at in 0..=legs.size {
    if from == to or legs[at % legs.size].from != from { continue }
    day = with_trip(plane, at, from, to) else continue
    var moved = 0
    for other, leg in day[..at] + day[at + 2..] {
      if leg.departs != legs[other].departs { moved += 1 }
    }

    if moved < (best?.0 else Int.max_value()) { best = (moved, at, day) }
  }

  best
}

// Each day is filled a trip at a time, since it's in a tight one that pushed flights take each
// other's times.
test "any loose trip goes at the first place where it moves the fewest flights, and says how many" (
  seed: u32,
) {
  var rng = random.new(seed)
  for start in any_airline(seed).planes {
    var plane = start
    for _ in 0..4 {
      from = plane.stops[rng.below(plane.stops.size)].city
      for to in City.all {
        found = trips.loose(plane, from, to)
        expect found.map(it => (it.flights_moved(plane), Int(it.out), legs_of(it.plane)))
          == best_trip(plane, from, to)
      }

      plane = trips.loose(plane, from, City.all[rng.below(12)])?.plane else plane
    }
  }
}

// The legs in order of time, if each leaves from where the last landed and none has to move.
fn as_they_are(legs: [Leg]) -> List<Leg>? {
  day = legs.sorted_by(leg => leg.departs)
  is_loop = every at in 0..day.size { day[at].to == day[(at + 1) % day.size].from }
  is_spaced = every at in 1..day.size {
    day[at - 1].departs + day[at - 1].minutes + 30 <= day[at].departs
  }

  if is_loop and is_spaced { day } else { none }
}

test "any plane is offered just the trips in waves that the rules give" (seed: u32, to: City) {
  plan = any_airline(seed)
  lighter = plan.planes.filter_map(plane => scheduling.without_round_trip(plane, 0))
  for plane in plan.planes + lighter + [Plane(:hope, :curlew, :lorrimer)] {
    minutes = plane.model.minutes(:halfway, to)
    outs =
      plan.waves.map(wave => Leg { from: :halfway, to, departs: wave, minutes, wave: Int(wave) })
    backs = plan.waves.map(wave => Leg {
      from: to,
      to: :halfway,
      departs: wave - 30 - minutes,
      minutes,
      wave: Int(wave),
    })

    var pairs = List<(Leg?, Leg?)>()
    for out in outs {
      pairs.push((out, backs.first_where(it => it.departs >= out.departs + minutes + 30)))
    }

    if plane.home == :halfway or plane.stops.is_empty() {
      pairs.push(
        (
          outs.last_where(it => it.departs + minutes <= 23 * 60),
          backs.first_where(it => it.departs >= 6 * 60),
        )
      )
    }

    var expected = List<List<Leg>>()
    for at, pair in pairs {
      (some(out), some(back)) = pair else continue
      day = as_they_are(legs_of(plane) + [out, back]) else continue
      is_night = day[0] == back and day[day.size - 1] == out
      is_trip = if at < outs.size {
        day.find(back) == day.find(out).map(it => it + 1)
      } else {
        is_night
      }

      if is_trip and to != :halfway { expected.push(day) }
    }

    expect trips.in_waves(plane, plan.waves, to).map(trip => legs_of(trip.plane)) == expected
  }
}
