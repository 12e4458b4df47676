// From Halfway, a Pipit takes 70 minutes to Aldermouth, Brinsea or Corvane, and a Curlew 60.
import ./cities { hub }
import ./game { Game }
import ./notation { airline_of, days_of, flying }
import ./purchases
import ./samples { first_forecast, mixed_fleet, one_wave }

// What the last plane can do about the trip of Ada's flight at `at`.
fn offered(plan: Airline, at: Size) -> Choice? {
  choice(plan, plan.planes[0], at, plan.planes[plan.planes.size - 1])
}

fn after(plan: Airline, at: Size) -> Airline {
  match offered(plan, at) {
    some(:give(:fits(changed, _))) | some(:swap(:fits(changed, _))) => changed
    else => panic("it can't be chosen")
  }
}

fn gain(plan: Airline, at: Size) -> Int {
  first_forecast(after(plan, at)).profit() - first_forecast(plan).profit()
}

test "a plane that's on the ground meanwhile takes the trip, and pushes only what she has to" {
  plan = airline_of(["HAL 10:00, COR 11:40", "HAL 06:00, BRI 07:40, HAL 12:50, ALD 14:30"])
  at = each(0, 1)
  expect days_of(after(plan, at))
    == ["", "HAL 06:00, BRI 07:40, HAL 10:00, COR 11:40, HAL 13:20, ALD 15:00"]
  expect offered(plan, at) == :give(:fits(after(plan, at), 2 + at)) and gain(plan, at) == 1102
}

test "a trip can be given to a plane that lands just as it leaves" {
  expect days_of(after(airline_of(["HAL 08:50, COR 12:00", "HAL 06:00, BRI 07:40"]), 0))
    == ["", "HAL 06:00, BRI 07:40, HAL 09:20, COR 12:00"]
  in_wave = airline_of(["HAL 09:50 [09:50], COR 12:00", "HAL 07:00, BRI 08:40"], waves: ["09:50"])
  expect days_of(after(in_wave, 0)) == ["", "HAL 06:30, BRI 08:10, HAL 09:50 [09:50], COR 12:00"]
}

test "a faster plane leaves later, to land for the same wave" {
  plan = one_wave().with_plane(Plane(:cleo, :curlew, hub))
  expect days_of(after(plan, 1))
    == ["HAL 11:00 [11:00], ALD 12:40", days_of(plan)[1], "HAL 07:00, ALD 09:30 [11:00]"]
  expect gain(plan, 1) == -3399 and first_forecast(after(plan, 1)).profit() == -2517
  expect after(plan, 1).gates_at(hub) == 3 and purchases.bill(plan, after(plan, 1)) == 0
}

test "a plane that's too slow for a trip's waves can take it once a flight has left them" {
  ada = flying("HAL 08:00 [08:00], ALD 09:30 [11:00]", model: :curlew)
  plan = airline_of([], waves: ["08:00", "11:00"]).with_plane(Plane(:bea, :pipit, hub))
  expect offered(plan.with_plane(ada), 1) == :give(:refused(:too_slow(:bea, :pipit)))
  loose = plan.with_plane(scheduling.loosened(ada, 1))
  expect days_of(after(loose, 1)) == ["", "HAL 08:00 [08:00], ALD 09:40"] and gain(loose, 1) == 1240
}

test "a plane is busy if two of her trips are in the air meanwhile, and a triangle has no trip" {
  expect offered(Game(1).plan, 2) == :busy
  triangle = Game(1).plan.with_plane(flying("HAL 07:00, ALD 08:40, DUN 10:20"))
  expect offered(triangle, each(0, 1, 2)) is none
}

test "a plane has to be where the trip starts, unless she has no flights" {
  bea = "HAL 06:00, BRI 20:00"
  expect offered(airline_of(["HAL 10:00, COR 11:40", bea]), 0)
    == :give(:refused(:elsewhere(:bea, hub)))
  expect days_of(after(airline_of(["BRI 10:00, GUL 12:00", bea]), each(0, 1)))
    == ["", "HAL 06:00, BRI 10:00, GUL 12:00, BRI 20:00"]
  idle = airline_of(["HAL 10:00, COR 11:40"]).with_plane(Plane(:bea, :pipit, :lorrimer))
  expect days_of(after(idle, 0)) == ["", "HAL 10:00, COR 11:40"]
}

test "a trip isn't given if it would push a flight that's in a wave" {
  plan = airline_of(["HAL 06:00, COR 07:40", "HAL 09:00 [09:00], BRI 12:00"], waves: ["09:00"])
  expect offered(plan, 0) == :give(:refused(:no_room(:bea)))
}

test "a night away goes around the day of a plane that sleeps where it starts" {
  ada = "COR 06:20, HAL 12:00, ALD 13:40, HAL 21:20"
  plan = airline_of([ada, "HAL 07:30, BRI 20:10"])
  (at, new_at) = each((0, 0), (3, 3))
  expect days_of(after(plan, at))
    == ["HAL 12:00, ALD 13:40", "COR 06:20, HAL 08:00, BRI 20:10, HAL 21:50"]
  expect offered(plan, at) == :give(:fits(after(plan, at), new_at))
  expect offered(airline_of([ada, "BRI 09:00, HAL 15:00"]), at)
    == :give(:refused(:elsewhere(:bea, hub)))
  expect offered(airline_of([ada, "HAL 07:25, BRI 10:00, HAL 15:00, BRI 20:15"]), at) == :busy
}

test "either flight of a trip swaps it, and each plane's later flights give way" {
  (plan, at) = (Game(1).plan, each(0, 1))
  expect days_of(after(plan, at))
    == ["HAL 07:40, BRI 09:20, HAL 11:00, ALD 12:40", "HAL 07:00, ALD 08:40, HAL 11:00, BRI 12:40"]
  expect offered(plan, at) == :swap(:fits(after(plan, at), at)) and gain(plan, at) == 2158
}

test "two models swap trips, and each landing is retimed to keep its wave" {
  expect days_of(after(mixed_fleet(), 2)) == [
    "HAL 08:00 [08:00], ALD 09:40 [11:20], HAL 11:20 [11:20], ESK 13:15 [14:40]",
    "HAL 08:00 [08:00], COR 09:50 [11:20], HAL 11:20 [11:20], BRI 13:10 [14:40]",
  ]
  expect first_forecast(mixed_fleet()).profit() == -1408 and gain(mixed_fleet(), 2) == 1152
}

test "a flight that leaves five minutes before the trip is back makes it a swap" {
  plan = airline_of(["HAL 10:00, COR 11:40", "HAL 06:00, BRI 07:40, HAL 12:45, ALD 14:25"])
  expect days_of(after(plan, 1))
    == ["HAL 12:45, ALD 14:25", "HAL 06:00, BRI 07:40, HAL 10:00, COR 11:40"]
  expect offered(plan, 1) == :swap(:fits(after(plan, 1), 3))
}

test "a swapped trip takes the other's place, even if it left before an earlier one" {
  plan = airline_of(["HAL 07:00, ALD 08:40, HAL 10:20, COR 12:00", "HAL 06:00, BRI 12:00"])
  expect days_of(after(plan, 2))
    == ["HAL 07:00, ALD 08:40, HAL 10:20, BRI 12:00", "HAL 10:20, COR 12:00"]
}

test "a swap is refused if either plane can't fly her new trip, and says which" {
  tight = flying("HAL 08:00 [08:00], ALD 09:30 [11:00]", name: :bea, model: :curlew)
  expect offered(
    airline_of(["HAL 08:00, COR 09:40"], waves: ["08:00", "11:00"]).with_plane(tight),
    0,
  ) == :swap(:refused(:too_slow(:ada, :pipit)))
  long = airline_of(
    ["HAL 06:00, IVO 08:25", "HAL 06:00, BRI 07:40, HAL 09:20 [09:20], BRI 12:00"],
    waves: ["09:20"],
  )

  expect offered(long, 0) == :busy
  expect choice(long, long.planes[1], 0, long.planes[0]) == :swap(:refused(:no_room(:bea)))
  away = airline_of(["HAL 10:00, COR 11:40", "HAL 06:00, BRI 10:00, GUL 12:00, BRI 20:00"])
  expect offered(away, 0) == :swap(:refused(:elsewhere(:bea, hub)))
}

test "a night away swaps with another, or with a trip at either end of the day" {
  ada = "COR 06:20, HAL 12:00, ALD 13:40, HAL 21:20"
  (bea, adas_day, beas_day) = each(
    ("BRI 07:00, HAL 20:00", "BRI 07:00, HAL 12:00, ALD 13:40, HAL 20:00", "COR 06:20, HAL 21:20"),
    ("HAL 07:00, BRI 08:40", "HAL 07:00, BRI 08:40, HAL 12:00, ALD 13:40", "COR 06:20, HAL 21:20"),
    ("HAL 19:00, BRI 20:40", "HAL 12:00, ALD 13:40, HAL 19:00, BRI 20:40", "COR 06:20, HAL 21:20"),
  )

  expect days_of(after(airline_of([ada, bea]), 0)) == [adas_day, beas_day]
  expect days_of(after(airline_of([bea, ada]), 0)) == [beas_day, adas_day]
}

test "two flights that meet at Halfway aren't one trip, if each is half of another" {
  expect offered(
    airline_of(["HAL 09:00, FEN 10:25", "HAL 07:00, BRI 08:40, HAL 10:20, BRI 12:00"]),
    0,
  ) == :busy
}
