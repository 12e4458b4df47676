// The fixed airlines that tests share, and two crowds to fly them with.
import ./aircraft { Model, Name }
import ./airline { Airline }
import ./cities { City }
import ./clock
import ./day { Day }
import ./game { Game }
import ./notation { airline_of, flying }
import ./plane { Plane, Stop }
import ./travelers { Traveler }
import ./trips

// A new game's planes, once they meet in a wave.
pub fn one_wave() -> Airline {
  airline_of(
    [
      "HAL 07:00, ALD 09:20 [11:00], HAL 11:00 [11:00], ALD 12:40",
      "HAL 07:40, BRI 09:20 [11:00], HAL 11:00 [11:00], BRI 12:40",
    ],
    waves: ["11:00"],
  )
}

// Two planes that sleep away from Halfway, and meet there twice.
pub fn two_waves() -> Airline {
  airline_of(
    [
      "ALD 06:20 [08:00], HAL 08:00 [08:00], COR 09:40 [11:20], HAL 11:20 [11:20]",
      "BRI 06:20 [08:00], HAL 08:00 [08:00], DUN 09:40 [11:20], HAL 11:20 [11:20]",
    ],
    waves: ["08:00", "11:20"],
  )
}

// A Pipit and a Curlew, which each fly two trips between three waves.
pub fn mixed_fleet() -> Airline {
  ada = "HAL 08:00 [08:00], ALD 09:40 [11:20], HAL 11:20 [11:20], BRI 13:00 [14:40]"
  bea = "HAL 08:00 [08:00], COR 09:50 [11:20], HAL 11:20 [11:20], ESK 13:25 [14:40]"
  airline_of([ada], waves: ["08:00", "11:20", "14:40"])
    .with_plane(flying(bea, name: :bea, model: :curlew))
}

// Four waves, with Ada at Halfway from the first to the last, and Bea there with nothing to do.
pub fn four_waves() -> Airline {
  airline_of(["ALD 06:20 [08:00], HAL 21:20 [21:20]"], waves: ["08:00", "11:20", "14:40", "21:20"])
    .with_plane(Plane(:bea, :pipit, :halfway))
}

// On the first day's forecast, this has two earners, a feeder to Corvane and a drain to Dunmarrow.
pub fn four_spokes() -> Airline {
  airline_of([
    "HAL 07:00, COR 08:40, HAL 10:20, BRI 12:00",
    "HAL 08:00, DUN 09:40, HAL 11:20, ALD 13:00",
  ])
}

// On the third day's forecast, Ada's 11:20 feeds more than it loses, but is a drain.
pub fn false_feeder() -> Airline {
  airline_of(["HAL 08:00, BRI 09:40, HAL 11:20, ESK 12:45", "HAL 07:00, ESK 08:25"])
}

// On the third day's forecast, Ada's 08:25 is a feeder, though its route is a drain.
pub fn true_feeder() -> Airline {
  airline_of(["HAL 07:00, FEN 08:25, HAL 09:50, COR 11:30", "HAL 08:00, ESK 09:25"])
}

// Eight of the fastest planes, with no time for another trip.
pub fn largest_airline() -> Airline {
  var built = Airline()
  for name in Name.all {
    var busy = Plane(name, :albatross, :halfway)
    for turn in 0..cities.city_count {
      to = City.all[(Int(name) * 3 + turn * 5) % cities.city_count]
      if trips.loose(busy, :halfway, to) is some(trip) { busy = trip.plane }
    }

    built = built.with_plane(busy)
  }

  built
}

// Eight of the fastest planes, which all meet in each of six waves.
pub fn eight_in_waves() -> Airline {
  var built = airline_of([], waves: ["07:30", "10:20", "13:10", "16:00", "18:50", "21:40"])
  for name in Name.all {
    var stops = List<Stop>()
    for turn in 0..5 {
      to = City.all[1 + (Int(name) + turn) % 6]
      (out, back) = (built.waves[turn], built.waves[turn + 1])
      stops.push(Stop { city: :halfway, leaves: out, wave: out })
      stops.push(Stop {
        city: to,
        leaves: back - 30 - Model.albatross.minutes(to, :halfway),
        wave: back,
      })
    }

    built =
      built.with_plane(Plane(name, :albatross, :halfway).with_stops(stops) else panic("it fits"))
  }

  built
}

// The forecast for a game's first day.
pub fn first_forecast(plan: Airline) -> Day { day.fly(plan, game.typical_crowd(Game(1).outlook())) }

// People who'll fly at any price.
pub fn keen(count: Size, from: City, to: City) -> List<Traveler> {
  List.filled(count, Traveler { from, to, kind: :family, wanted: clock.opening, limit: 1_000_000 })
}
