// Ways for tests to write planes down, and to read them back.
import random
import ./aircraft { Model, Name }
import ./airline { Airline }
import ./cities { City, Route }
import ./clock { Wave }
import ./day { Day }
import ./game { Game }
import ./plane { Plane, Stop }
import ./scheduling
import ./trips
import ./travelers { Traveler }

// Reads a day such as "HAL 06:00, ALD 09:20 [11:00]", which says when the plane leaves each stop. A
// time in brackets is that flight's wave.
pub fn flying(day: Str, name: Name = :ada, model: Model = :pipit) -> Plane {
  var stops = List<Stop>()
  for part in day.split_text(", ") {
    city = City.all.first_where(it => it.code == part[..3]) else panic("no such city")
    in_wave = part.cut('[').1.map(time => wave(time[..5]))
    stops.push(Stop { city, leaves: minute(part[4..9]), wave: in_wave })
  }

  Plane(name, model, :halfway).with_stops(stops) else panic("that day can't be flown")
}

pub fn minute(time: Str) -> Int {
  (time[..2].to_int() else panic("no hour")) * 60 + (time[3..].to_int() else panic("no minute"))
}

pub fn wave(time: Str) -> Wave { minute(time) }

pub fn day_of(plane: Plane?) -> Text {
  found = plane else return "refused"
  found.stops.map(stop_text).join(", ")
}

fn stop_text(stop: Stop) -> Text {
  in_wave = stop.wave.map(it => " [{clock.time_text(it)}]") else ""
  "{stop.city.code} {clock.time_text(stop.leaves)}{in_wave}"
}

pub fn days_of(plan: Airline) -> List<Text> { plan.planes.map(plane => day_of(plane)) }
pub fn waves_of(plan: Airline) -> Text { plan.waves.map(it => clock.time_text(it)).join(", ") }

// The forecast for a game's first day.
pub fn first_forecast(plan: Airline) -> Day { day.fly(plan, game.typical_crowd(Game(1).outlook())) }

// An airline of Pipits, each with one of these days.
pub fn airline_of(days: [Str], waves: [Str] = []) -> Airline {
  var built = Airline()
  for time in waves {
    built = built.with_wave(wave(time)) else panic("that wave is too near")
  }

  for at, day in days { built = built.with_plane(flying(day, name: Name.all[at])) }
  built
}

// A new game's planes, once they meet in a wave.
pub fn one_wave() -> Airline {
  airline_of(
    [
      "HAL 07:00, ALD 09:20 [11:00], HAL 11:00 [11:00], ALD 12:40",
      "HAL 07:40, BRI 09:20 [11:00], HAL 11:00 [11:00], BRI 12:40",
    ],
    waves: ["11:00"],
  )
}

// Two planes that sleep away from Halfway, and meet there twice.
pub fn two_waves() -> Airline {
  airline_of(
    [
      "ALD 06:20 [08:00], HAL 08:00 [08:00], COR 09:40 [11:20], HAL 11:20 [11:20]",
      "BRI 06:20 [08:00], HAL 08:00 [08:00], DUN 09:40 [11:20], HAL 11:20 [11:20]",
    ],
    waves: ["08:00", "11:20"],
  )
}

// A Pipit and a Curlew, which each fly two trips between three waves.
pub fn mixed_fleet() -> Airline {
  ada = "HAL 08:00 [08:00], ALD 09:40 [11:20], HAL 11:20 [11:20], BRI 13:00 [14:40]"
  bea = "HAL 08:00 [08:00], COR 09:50 [11:20], HAL 11:20 [11:20], ESK 13:25 [14:40]"
  airline_of([ada], waves: ["08:00", "11:20", "14:40"])
    .with_plane(flying(bea, name: :bea, model: :curlew))
}

// Four waves, with Ada at Halfway from the first to the last, and Bea there with nothing to do.
pub fn four_waves() -> Airline {
  airline_of(["ALD 06:20 [08:00], HAL 21:20 [21:20]"], waves: ["08:00", "11:20", "14:40", "21:20"])
    .with_plane(Plane(:bea, :pipit, :halfway))
}

// On the first day's forecast, this has two earners, a feeder to Corvane and a drain to Dunmarrow.
pub fn four_spokes() -> Airline {
  airline_of([
    "HAL 07:00, COR 08:40, HAL 10:20, BRI 12:00",
    "HAL 08:00, DUN 09:40, HAL 11:20, ALD 13:00",
  ])
}

// On the third day's forecast, Ada's 11:20 feeds more than it loses, but is a drain.
pub fn false_feeder() -> Airline {
  airline_of(["HAL 08:00, BRI 09:40, HAL 11:20, ESK 12:45", "HAL 07:00, ESK 08:25"])
}

// On the third day's forecast, Ada's 08:25 is a feeder, though its route is a drain.
pub fn true_feeder() -> Airline {
  airline_of(["HAL 07:00, FEN 08:25, HAL 09:50, COR 11:30", "HAL 08:00, ESK 09:25"])
}

// People who'll fly at any price.
pub fn keen(count: Size, from: City, to: City) -> List<Traveler> {
  List.filled(count, Traveler { from, to, kind: :family, wanted: clock.opening, limit: 1_000_000 })
}

// Builds an airline from generated values, by adding round trips and moving them about.
pub fn generated_airline(wanted: [(Name, Model, City, City, u8)]) -> Airline {
  var built = Airline()
  for (name, model, from, to, delay) in wanted {
    idle = built.plane(name) else Plane(name, model, from)
    trip = trips.loose(idle, from, to) else trips.loose(idle, idle.home, to) else continue
    built =
      built.with_plane(scheduling.retimed(trip.plane, trip.out, clock.opening + 4 * Int(delay)))
  }

  built
}

// Three Pipits that each fly two round trips from Halfway, near enough in time for many to meet.
pub fn small_hub(seed: Int) -> Airline {
  var rng = random.new(seed), built = Airline()
  for name in Name.all[..3] {
    var busy = Plane(name, :pipit, :halfway)
    for _ in 0..2 {
      to = City.all[rng.between(1, cities.city_count - 1)]
      busy = (trips.loose(busy, :halfway, to) else panic("two trips fit")).plane
    }

    built = built.with_plane(scheduling.moved(busy, rng.below(4), clock.step * rng.below(12)))
  }

  built
}

// Eight of the fastest planes, with no time for another trip.
pub fn largest_airline() -> Airline {
  var built = Airline()
  for name in Name.all {
    var busy = Plane(name, :albatross, :halfway)
    for turn in 0..cities.city_count {
      to = City.all[(Int(name) * 3 + turn * 5) % cities.city_count]
      if trips.loose(busy, :halfway, to) is some(trip) { busy = trip.plane }
    }

    built = built.with_plane(busy)
  }

  built
}

// Planes of any model that wander from city to city, at any fares. Nobody changes twice in an
// airline with one hub, so it takes one like this to try journeys of three legs.
pub fn roving_airline(seed: Int) -> Airline {
  var rng = random.new(seed), built = Airline()
  for name in Name.all[..5] {
    idle = Plane(name, Model.all[rng.below(Model.all.size)], :halfway)
    var stops = List<Stop>()
    for leaves in clock.opening + clock.step * rng.below(12)..clock.curfew by 20 {
      stop = Stop { city: City.all[rng.below(cities.city_count)], leaves }
      if stops.is_empty() or idle.with_stops(stops + [stop]) is not none { stops.push(stop) }
    }

    rover = idle.with_stops(stops) else panic("each stop was tried")
    built = built.with_plane(rover)
    for flight in rover.flights() {
      built = built.with_level(Route(flight.from, flight.to), 60 + 10 * rng.below(11))
    }
  }

  built
}

// The same airline with up to eight waves, which some of its flights have joined.
pub fn with_random_waves(plan: Airline, seed: Int) -> Airline {
  var rng = random.new(seed), built = plan
  for _ in 0..8 {
    time = Wave(clock.opening + clock.step * rng.below(205))
    built = built.with_wave(time) else continue
    for plane in copy built.planes {
      if plane.stops.is_empty() { continue }
      for _ in 0..3 {
        at = rng.below(plane.stops.size)
        if scheduling.joined(built.plane(plane.name) else plane, at, time) is some(changed) {
          built = built.with_plane(changed)
        }
      }
    }
  }

  built
}

// Eight of the fastest planes, which all meet in each of six waves.
pub fn eight_in_waves() -> Airline {
  var built = airline_of([], waves: ["07:30", "10:20", "13:10", "16:00", "18:50", "21:40"])
  for name in Name.all {
    var stops = List<Stop>()
    for turn in 0..5 {
      to = City.all[1 + (Int(name) + turn) % 6]
      (out, back) = (built.waves[turn], built.waves[turn + 1])
      stops.push(Stop { city: :halfway, leaves: out, wave: out })
      stops.push(Stop {
        city: to,
        leaves: back - 30 - Model.albatross.minutes(to, :halfway),
        wave: back,
      })
    }

    built =
      built.with_plane(Plane(name, :albatross, :halfway).with_stops(stops) else panic("it fits"))
  }

  built
}
