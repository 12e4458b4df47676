// From Halfway, a Pipit takes 70 minutes to Aldermouth, Brinsea or Corvane, and 115 to Ivory Sound.
import ./aircraft { Name }
import ./game { Game, typical_crowd }
import ./notation { airline_of, day_of, flying }
import ./samples { first_forecast, four_waves, one_wave, two_waves }

const two_trips = flying("HAL 07:00, ALD 09:00, HAL 15:00, BRI 17:00")

test "a round trip takes the first gap where nothing has to move" {
  trip = loose(two_trips, :halfway, :corvane) else panic("it fits")
  expect day_of(trip.plane) == "HAL 07:00, ALD 09:00, HAL 10:40, COR 12:20, HAL 15:00, BRI 17:00"
  expect (trip.out, trip.flights_moved(two_trips)) == (2, 0)
}

test "a round trip with no gap says how many flights it moves" {
  trip = loose(two_trips, :brinsea, :halfway) else panic("it fits")
  expect day_of(trip.plane) == "HAL 07:00, ALD 09:00, HAL 15:00, BRI 16:40, HAL 18:20, BRI 20:00"
  expect trip.flights_moved(two_trips) == 1
}

test "a round trip needs a plane that's there, and has the time" {
  expect loose(two_trips, :corvane, :halfway) is none
  expect loose(two_trips, :halfway, :halfway) is none
  full = flying("HAL 06:00, IVO 08:25, HAL 10:50, IVO 13:15, HAL 15:40, IVO 18:05")
  expect loose(full, :halfway, :corvane) is none
}

test "an idle plane can start anywhere" {
  trip = loose(Plane(:ada, :pipit, :halfway), :brinsea, :halfway) else panic("it fits")
  expect trip.plane.home == :brinsea
  expect day_of(trip.plane) == "BRI 06:00, HAL 07:40"
}

test "a round trip goes around the flights that are in waves" {
  trip = loose(one_wave().planes[0], :aldermouth, :corvane) else panic("it fits")
  expect day_of(trip.plane)
    == "HAL 07:00, ALD 09:20 [11:00], HAL 11:00 [11:00], ALD 12:40, COR 15:00, ALD 17:20"
  expect loose(two_waves().planes[0], :halfway, :eskerby) is none
}

fn offered(plan: Airline, from: City, to: City) -> List<Prospect> {
  prospects(plan, from, to, typical_crowd(Game(1).outlook()))
}

fn days_in_waves(plane: Plane, to: City) -> List<Text> {
  in_waves(plane, four_waves().waves, to).map(trip => day_of(trip.plane))
}

test "trips in waves are offered among the loose ones, with the best first" {
  before = first_forecast(four_waves()).profit()
  all = offered(four_waves(), :halfway, :corvane)
  lines = all
    .filter(it => it.trip.plane.stops[it.trip.out].wave is not none)
    .map(it => "{it.trip.plane.name.title} {day_of(it.trip.plane)}: {it.profit - before}")
  expect lines == [
    "Ada ALD 06:20 [08:00], HAL 14:40 [14:40], COR 19:40 [21:20], HAL 21:20 [21:20]: 2984",
    "Ada ALD 06:20 [08:00], HAL 11:20 [11:20], COR 13:00 [14:40], HAL 21:20 [21:20]: 2168",
    "Bea HAL 14:40 [14:40], COR 19:40 [21:20]: 1984",
    "Ada ALD 06:20 [08:00], HAL 08:00 [08:00], COR 09:40 [11:20], HAL 21:20 [21:20]: 1690",
    "Bea HAL 11:20 [11:20], COR 13:00 [14:40]: 1168",
    "Bea HAL 08:00 [08:00], COR 09:40 [11:20]: 690",
    "Bea COR 06:20 [08:00], HAL 21:20 [21:20]: -1760",
  ]
  expect all.size == 9 and all == all.sorted_by(it => -it.profit)
}

test "a far city's trips skip the waves that they can't make" {
  expect days_in_waves(Plane(:bea, :pipit, :halfway), :juniper_bay) == [
    "HAL 08:00 [08:00], JUN 12:20 [14:40]",
    "HAL 11:20 [11:20], JUN 19:00 [21:20]",
    "HAL 14:40 [14:40], JUN 19:00 [21:20]",
    "JUN 09:00 [11:20], HAL 14:40 [14:40]",
  ]
}

test "a trip in waves never moves another flight, even a loose one" {
  expect days_in_waves(flying("HAL 11:20, ALD 13:00"), :corvane) == [
    "HAL 08:00 [08:00], COR 09:40 [11:20], HAL 11:20, ALD 13:00",
    "HAL 11:20, ALD 13:00, HAL 14:40 [14:40], COR 19:40 [21:20]",
    "COR 06:20 [08:00], HAL 11:20, ALD 13:00, HAL 21:20 [21:20]",
  ]
  expect days_in_waves(flying("HAL 07:55, ALD 13:05"), :corvane) == []
}

test "only a trip from Halfway is offered in waves" {
  expect offered(four_waves(), :aldermouth, :corvane)
      .map(it => it.trip.plane.stops[it.trip.out].wave)
    == [none]
}

test "offers that tie are in the fleet's order, and then by time" {
  // With no travelers, each trip that misses the rush hours only adds the same costs.
  var plan = airline_of([], waves: ["09:00", "12:20", "15:40"])
  for name in [Name.bea, :ada] { plan = plan.with_plane(Plane(name, :pipit, hub)) }
  all = prospects(plan, hub, :corvane, [])
  best = all.filter(it => it.profit == all[0].profit)
  expect best.map(it => "{it.trip.plane.name.title} {day_of(it.trip.plane)[..9]}")
    == ["Ada HAL 09:00", "Ada HAL 12:20", "Bea HAL 09:00", "Bea HAL 12:20"]
}
