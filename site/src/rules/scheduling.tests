// From Halfway, a Pipit takes 70 minutes to Aldermouth, Brinsea or Corvane, and 115 to Ivory Sound.
import json
import random
import ./airline { Airline }
import ./cities { City }
import ./game { Game }
import ./generators { any_airline, roving_airline }
import ./notation { day_of, flying, minute, wave }
import ./plain_legs { legs_of }
import ./trips

const two_trips = "HAL 07:00, ALD 09:00, HAL 15:00, BRI 17:00"

test "a flight that has room moves alone" {
  expect day_of(retimed(flying(two_trips), 1, minute("10:00")))
    == "HAL 07:00, ALD 10:00, HAL 15:00, BRI 17:00"
}

test "a flight pushes its neighbors, but only as far as it has to" {
  expect day_of(retimed(flying(two_trips), 1, minute("14:00")))
    == "HAL 07:00, ALD 14:00, HAL 15:40, BRI 17:20"
  expect day_of(retimed(flying(two_trips), 2, minute("10:00")))
    == "HAL 06:40, ALD 08:20, HAL 10:00, BRI 17:00"
}

test "a flight stops where the day has no more room" {
  expect day_of(retimed(flying(two_trips), 1, -500)) == "HAL 06:00, ALD 07:40, HAL 15:00, BRI 17:00"
  expect day_of(retimed(flying(two_trips), 2, 9000)) == "HAL 07:00, ALD 09:00, HAL 20:10, BRI 21:50"
}

test "leaving out a stop cancels a round trip, or joins two flights" {
  expect day_of(without_stop(flying(two_trips), 1)) == "HAL 15:00, BRI 17:00"
  expect day_of(without_stop(flying(two_trips), 2)) == "HAL 07:00, ALD 09:00, BRI 17:00"
  expect day_of(without_stop(flying(two_trips), 0)) == "ALD 09:00, HAL 15:00, BRI 17:00"
  expect day_of(without_stop(flying("HAL 07:00, ALD 09:00"), 1)) == ""
}

test "either half of a round trip cancels it, and a triangle has none to cancel" {
  twice = flying("HAL 07:00, ALD 09:00, HAL 15:00, ALD 17:00")
  expect day_of(without_round_trip(twice, 0)) == "HAL 15:00, ALD 17:00"
  expect day_of(without_round_trip(twice, 1)) == "HAL 15:00, ALD 17:00"
  expect day_of(without_round_trip(twice, 3)) == "HAL 07:00, ALD 09:00"
  expect without_round_trip(flying("HAL 07:00, ALD 09:00, BRI 17:00"), 1) is none
}

test "a plane can spend the night at another stop" {
  expect day_of(first_flight_last(flying(two_trips)))
    == "ALD 09:00, HAL 15:00, BRI 17:00, HAL 18:40"
  expect day_of(last_flight_first(flying(two_trips)))
    == "BRI 06:00, HAL 07:40, ALD 09:20, HAL 15:00"
}

test "a slower model delays the flights that it has to" {
  jet = flying("HAL 06:00, ALD 07:20", model: :albatross)
  expect day_of(with_model(jet, :pipit)) == "HAL 06:00, ALD 07:40"
}

const in_one_wave = "HAL 07:00, ALD 09:20 [11:00], HAL 11:00 [11:00], ALD 12:40"
const in_two_waves = "ALD 06:20 [08:00], HAL 08:00 [08:00], COR 09:40 [11:20], HAL 11:20 [11:20]"

test "a flight that joins a wave lands 30 minutes before it or leaves with it, and pushes the rest" {
  landing = joined(Game(1).plan.planes[0], 1, wave("11:00")) else panic("it fits")
  expect day_of(landing) == "HAL 07:00, ALD 09:20 [11:00], HAL 11:00, ALD 12:40"
  expect day_of(joined(landing, 2, wave("11:00"))) == in_one_wave
  expect day_of(joined(flying(two_trips), 2, wave("10:00")))
    == "HAL 06:40, ALD 08:20, HAL 10:00 [10:00], BRI 17:00"
}

test "a flight can't join if the others don't fit, or if it isn't to or from Halfway" {
  expect joined(flying(in_one_wave), 0, wave("11:00")) is none
  expect joined(flying(two_trips), 2, wave("09:15")) is none
  expect joined(flying(two_trips), 2, wave("20:15")) is none
  expect joined(flying("HAL 07:00, ALD 09:00, BRI 17:00"), 1, wave("11:00")) is none
}

test "a flight that joins a second wave leaves the first, and one that's loosened stays put" {
  expect day_of(joined(flying(in_one_wave), 2, wave("14:00")))
    == "HAL 07:00, ALD 09:20 [11:00], HAL 14:00 [14:00], ALD 15:40"
  expect day_of(loosened(flying(in_one_wave), 1))
    == "HAL 07:00, ALD 09:20, HAL 11:00 [11:00], ALD 12:40"
}

test "a loose flight stops short of one that's in a wave" {
  expect day_of(moved(flying(in_one_wave), 0, 600)) == in_one_wave.replace("07:00", "07:40")
  expect day_of(moved(flying(in_one_wave), 3, -600)) == in_one_wave
}

// How long Ada's first flight can wait, and for where. Bea lands at 10:30, and Cleo at 10:10.
fn wait_of(day: Str) -> (Int, City)? {
  ada = flying(day)
  flights = ada.flights()
    + flying("BRI 09:20, HAL 15:00", name: :bea).flights()
    + flying("COR 09:00, HAL 15:00", name: :cleo).flights()
  can_wait_for(ada, 0, flights).map(miss => (miss.minutes_short, miss.inbound.from))
}

test "a flight can wait for the nearest of those that it just misses" {
  expect wait_of("HAL 10:20, ALD 12:00") == (20, City.corvane)
  expect wait_of("HAL 10:40, ALD 12:20") == (20, City.brinsea)
  expect wait_of("HAL 11:00, ALD 12:40") is none
}

test "a flight can't wait if it's in a wave, or if it would have to push one that is" {
  expect wait_of("HAL 10:20 [10:20], ALD 15:00") is none
  expect wait_of("HAL 10:20, ALD 12:15 [13:55]") is none
  expect wait_of("HAL 10:20, ALD 12:20 [14:00]") == (20, City.corvane)
}

test "another model keeps its waves, or can't be had" {
  expect day_of(with_model(flying(in_one_wave), :curlew))
    == "HAL 07:00, ALD 09:30 [11:00], HAL 11:00 [11:00], ALD 12:40"
  tight = flying("HAL 08:00 [08:00], ALD 09:30 [11:00]", model: :curlew)
  expect with_model(tight, :pipit) is none
  expect day_of(with_model(loosened(tight, 0), :pipit)) == "HAL 07:40, ALD 09:20 [11:00]"
  expect day_of(with_model(loosened(tight, 1), :pipit)) == "HAL 08:00 [08:00], ALD 09:40"
}

test "only a flight whose cities change is loosened by leaving out a stop" {
  expect day_of(without_round_trip(flying(in_two_waves), 1))
    == "ALD 06:20 [08:00], HAL 11:20 [11:20]"
  expect day_of(without_stop(flying(in_two_waves), 1))
    == "ALD 06:20, COR 09:40 [11:20], HAL 11:20 [11:20]"

  // This one still leaves Halfway at the wave's time, but for another city.
  expect day_of(without_stop(flying("HAL 08:00 [08:00], ALD 10:00, BRI 13:00 [14:40]"), 1))
    == "HAL 08:00, BRI 13:00 [14:40]"
}

test "a flight that's moved to the other end of the day is loose, and can't push one in a wave" {
  expect day_of(first_flight_last(flying(in_two_waves)))
    == "HAL 08:00 [08:00], COR 09:40 [11:20], HAL 11:20 [11:20], ALD 13:00"
  expect last_flight_first(flying(in_two_waves)) is none
  expect day_of(last_flight_first(flying("HAL 08:00 [08:00], ALD 09:40 [11:20]")))
    == "ALD 06:00, HAL 08:00 [08:00]"
}

test "retiming never fails, and keeps the cities in order" (
  model: Model,
  spokes: List<City>,
  moves: List<(u8, i16)>,
) {
  var plane = flying("HAL 07:00, ALD 09:00", model: model)
  for city in spokes {
    if trips.loose(plane, :halfway, city) is some(trip) { plane = trip.plane }
  }

  order = plane.stops.map(stop => stop.city)
  for (at, wanted) in moves {
    plane = retimed(plane, Int(at) % plane.stops.size, wanted)
    expect plane.stops.map(stop => stop.city) == order
  }
}

test "any flight goes as near to the time that's wanted as the day allows, and others only give way" (
  seed: u32,
  pick: u8,
  wanted: Minute,
) {
  for plane in roving_airline(seed).planes {
    (flights, at) = (plane.flights(), Int(pick) % plane.stops.size)
    busy = flights.map(flight => flight.minutes() + 30)
    leaves = wanted.clamp(minute("06:00") + busy[..at].sum(), minute("23:30") - busy[at..].sum())
    for other, stop in retimed(plane, at, wanted).stops {
      expect stop.leaves
        == if other < at {
          min(flights[other].departs, leaves - busy[other..at].sum())
        } else if other > at {
          max(flights[other].departs, leaves + busy[at..other].sum())
        } else {
          leaves
        }
    }
  }
}

// Whether a plane could fly these hops between 06:00 and 23:00, with 30 minutes between each two.
fn has_time_for(model: Model, hops: [(City, City)]) -> Bool {
  hops.sum(((from, to)) => model.minutes(from, to) + 30) - 30 <= 17 * 60
}

fn hops_of(plane: Plane) -> List<(City, City)> { plane.flights().map(it => (it.from, it.to)) }

test "over a long run of edits, each does what it says, and is only refused for lack of time" (
  seed: u32,
) {
  var rng = random.new(seed), plane = roving_airline(seed).planes[0]
  for _ in 0..100 {
    (hops, to) = (hops_of(plane), City.all[rng.below(City.all.size)])
    at = rng.below(max(hops.size, 1))
    from = hops.get(at)?.0 else plane.home
    match if hops.is_empty() { 0 } else { rng.below(8) } {
      0 | 1 => {
        (found, added) = (trips.loose(plane, from, to), [(from, to), (to, from)])
        expect (found is not none) == (from != to and has_time_for(plane.model, hops + added))
        trip = found else continue
        plane = trip.plane
        expect hops_of(plane) == hops[..trip.out] + added + hops[trip.out..]
      }
      2 => {
        neighbors = [hops[(at + 1) % hops.size], hops[(at + hops.size - 1) % hops.size]]
        found = without_round_trip(plane, at)
        expect (found is not none) == neighbors.has((hops[at].1, from))
        lighter = found else continue
        gone = plane.flights().filter(it => not lighter.flights().has(it))
        expect lighter.stops.size == hops.size - 2 and gone.size == 2
        expect gone.has(plane.flight(at)) and gone[0].route() == gone[1].route()
        plane = lighter
      }
      3 => {
        (before, after) = (hops[(at + hops.size - 1) % hops.size].0, hops[at].1)
        plane = without_stop(plane, at) else panic("a shortcut never takes longer")
        shortcut: List<(City, City)> = if before == after { [] } else { [(before, after)] }
        expect Set.of(hops_of(plane) + [(before, from), (from, after)]) == Set.of(hops + shortcut)
        expect plane.stops.size == hops.size - 2 + shortcut.size
      }
      4 => {
        plane = first_flight_last(plane) else panic("it's the same flying")
        expect hops_of(plane) == hops[1..] + hops[..1]
      }
      5 => {
        plane = last_flight_first(plane) else panic("it's the same flying")
        expect hops_of(plane) == hops[hops.size - 1..] + hops[..hops.size - 1]
      }
      6 => {
        model = Model.all[rng.below(Model.all.size)]
        found = with_model(plane, model)
        expect (found is not none) == has_time_for(model, hops)
        plane = found else plane
      }
      else => plane = moved(plane, at, clock.step * rng.between(-100, 100))
    }
  }
}

test "as stops are skipped, days rotated and trips added, a flight only leaves its wave when the rules say" (
  seed: u32,
) {
  var rng = random.new(seed), plan = any_airline(seed)
  for _ in 0..40 {
    plane = plan.planes[rng.below(plan.planes.size)]
    legs = legs_of(plane)
    if legs.is_empty() { continue }
    at = rng.below(legs.size)
    (found, touched): (Plane?, List<Int>) = match rng.below(5) {
      0 => (without_stop(plane, at), [at, (at + legs.size - 1) % legs.size])
      1 => (first_flight_last(plane), [0])
      2 => (last_flight_first(plane), [legs.size - 1])
      else => (trips.loose(plane, legs[at].from, City.all[rng.below(12)])?.plane, [])
    }

    changed = found else continue
    expect legs_of(changed).filter(leg => leg.wave is not none)
      == legs.filter(leg => leg.wave is not none and touched.all(other => legs[other] != leg))
    plan = plan.with_plane(changed)
    expect json.try_decode<Airline>(json.encode(plan)) == plan
  }
}
