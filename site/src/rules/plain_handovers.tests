// A slow, plain model of handing a trip over, which finds trips by canceling them, and looks at the
// sky every minute.
import random
import ./aircraft { Model }
import ./airline { Airline }
import ./cities { City }
import ./day
import ./generators { any_airline, generated_airline, with_random_waves }
import ./handovers
import ./plain_legs { Leg, busy, legs_of, settled }
import ./plane { Plane }
import ./purchases
import ./scheduling

// The flight out, and then the flight back.
fn trip_of(plane: Plane, at: Size) -> List<Leg>? {
  (legs, kept) = (legs_of(plane), legs_of(try scheduling.without_round_trip(plane, at)))
  gone = legs.filter(leg => not kept.has(leg))
  is_reversed = if kept.is_empty() {
    gone[1].from == :halfway
  } else {
    gone == [legs[0], legs[legs.size - 1]]
  }

  if is_reversed { gone.reversed() } else { gone }
}

fn is_night(trip: [Leg]) -> Bool { trip[1].departs < trip[0].departs }

fn is_flying_during(leg: Leg, trip: [Leg]) -> Bool {
  away = (trip[1].departs + trip[1].minutes - trip[0].departs).floor_mod(24 * 60)
  any minute in leg.departs..leg.departs + leg.minutes {
    (minute - trip[0].departs).floor_mod(24 * 60) < away
  }
}

// The legs as this model would fly them in this order, if it can.
fn flown_by(model: Model, legs: [Leg]) -> List<Leg>? {
  if any at in 0..legs.size { legs[at].to != legs[(at + 1) % legs.size].from } { return none }
  day = try settled(legs.map(leg => Leg { ..leg, minutes: model.minutes(leg.from, leg.to) }))
  List.filled_by(day.size, at => Leg {
    ..day[at],
    departs: List.filled_by(at + 1, other => day[other].departs + busy(day[other..at])).max()
      else 0,
  })
}

// A plane's legs, with `trip` in place of her `own`, which is empty if she gives nothing up.
fn with_trip(plane: Plane, own: [Leg], trip: [Leg]) -> List<Leg> {
  rest = legs_of(plane).filter(leg => not own.has(leg))
  if is_night(trip) { return [trip[1]] + rest + [trip[0]] }
  if not own.is_empty() and is_night(own) {
    morning = [Leg { ..own[0], departs: 0 }, own[1]]
    return if trip.any(leg => is_flying_during(leg, morning)) { trip + rest } else { rest + trip }
  }

  time = (own.first() else trip[0]).departs
  rest.filter(leg => leg.departs < time) + trip + rest.filter(leg => leg.departs > time)
}

// `days` has the giver's and the taker's, and then the picked flight's place in the taker's.
data Answer { kind: Text, days: (List<Leg>, List<Leg>, Int)? = none }

fn expected(giver: Plane, at: Size, taker: Plane) -> Answer {
  trip = trip_of(giver, at) else return Answer { kind: "no trip" }
  in_the_air = legs_of(taker).filter(leg => is_flying_during(leg, trip))
  var hers = List<Leg>()
  for other, leg in legs_of(taker) {
    found = trip_of(taker, other) else continue
    if hers.is_empty() and in_the_air.has(leg) and in_the_air.all(it => found.has(it)) {
      hers = found
    }
  }

  if hers.is_empty() and not in_the_air.is_empty() { return Answer { kind: "busy" } }
  (kind, givers): (Text, List<Leg>) = if hers.is_empty() {
    ("give", legs_of(giver).filter(leg => not trip.has(leg)))
  } else {
    ("swap", with_trip(giver, trip, hers))
  }

  takers = with_trip(taker, hers, trip)
  (some(one), some(other)) = (flown_by(giver.model, givers), flown_by(taker.model, takers))
    else return Answer { kind }
  picked = takers.find(legs_of(giver)[at]) else panic("she has the trip")
  Answer { kind, days: (one, other, picked) }
}

fn found(plan: Airline, giver: Plane, at: Size, taker: Plane) -> Answer {
  (kind, outcome): (Text, handovers.Outcome) = match handovers.choice(plan, giver, at, taker) {
    none => return Answer { kind: "no trip" }
    some(:busy) => return Answer { kind: "busy" }
    some(:give(outcome)) => ("give", outcome)
    some(:swap(outcome)) => ("swap", outcome)
  }

  :fits(changed, picked) = outcome else return Answer { kind }
  [one, other] = [giver, taker].filter_map(it => changed.plane(it.name)) else panic("both are kept")
  expect changed == plan.with_plane(one).with_plane(other)
  expect (one.model, other.model) == (giver.model, taker.model)
  empty_flights = purchases.positioning_flights(plan, changed)
  expect purchases.bill(plan, changed) == empty_flights.sum(day.running_cost)
  Answer { kind, days: (legs_of(one), legs_of(other), picked) }
}

// Planes of any model among four cities, some with trips inside others, and some with nights away.
fn crossing_airline(seed: u32) -> Airline {
  var rng = random.new(seed), trips = List<(aircraft.Name, Model, City, City, u8)>()
  for _ in 0..12 {
    from = if rng.below(3) == 0 { City.all[rng.below(4)] } else { City.halfway }
    (name, model) = (aircraft.Name.all[rng.below(5)], Model.all[rng.below(3)])
    trips.push((name, model, from, City.all[rng.below(4)], u8(5 * rng.below(50))))
  }

  var plan = generated_airline(trips).with_plane(Plane(:hope, :pipit, :lorrimer))
  for plane in copy plan.planes {
    if rng.below(3) == 0 {
      plan = plan.with_plane(scheduling.first_flight_last(plane) else plane)
    }
  }

  with_random_waves(plan, seed)
}

// Checks every choice that the airline has, and returns the answers.
fn compared(plan: Airline) -> List<Answer> {
  var answers = List<Answer>()
  for giver in plan.planes {
    for taker in plan.planes {
      if taker.name == giver.name { continue }
      for at in 0..giver.stops.size {
        answer = found(plan, giver, at, taker)
        expect answer == expected(giver, at, taker)
        answers.push(answer)
      }
    }
  }

  answers
}

test "any trip is given or swapped just as the rules say, and nothing is bought or sold" (
  seed: u32,
) {
  _ = compared(if seed % 3 == 0 { any_airline(seed) } else { crossing_airline(seed) })
}

test "the generated airlines have plenty of each kind of handover" {
  answers = [u32(0), 1, 2, 3, 4, 5].flat_map(seed => compared(crossing_airline(seed)))
  for kind in ["give", "swap"] {
    expect answers.count(it => it.kind == kind and it.days is none) >= 20
    expect answers.count(it => it.kind == kind and it.days is not none) >= 20
  }

  expect answers.count(it => it.kind == "busy") >= 20
}
