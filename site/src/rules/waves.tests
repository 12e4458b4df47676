import ./generators { any_airline }
import ./notation { airline_of, days_of, waves_of }
import ./purchases
import ./samples { first_forecast, one_wave, two_waves }

test "a wave goes as early as its planes can start, and leaves their later flights alone" {
  early = moved(one_wave(), :wave(0), -600)
  expect days_of(early.plan) == [
    "HAL 06:00, ALD 07:40 [09:20], HAL 09:20 [09:20], ALD 12:40",
    "HAL 06:00, BRI 07:40 [09:20], HAL 09:20 [09:20], BRI 12:40",
  ]
  expect early.stopped_by == [Name.ada, :bea] and first_forecast(early.plan).profit() == -567
}

test "a wave goes as late as its planes can land by the curfew" {
  late = moved(one_wave(), :wave(0), 900).plan
  expect waves_of(late) == "20:10" and first_forecast(late).profit() == -753
  expect late.planes.map(plane => clock.time_text(plane.flight(3).arrives)) == ["23:00", "23:00"]
}

test "a flight takes its whole wave with it, until a plane couldn't make its next wave" {
  plan = airline_of(
    [
      "HAL 07:00, ALD 09:20 [11:00], HAL 11:00 [11:00], ALD 12:50 [14:30]",
      "HAL 07:40, BRI 09:20 [11:00], HAL 11:00 [11:00], BRI 12:40",
    ],
    waves: ["11:00", "14:30"],
  )

  later = moved(plan, :flight(:bea, 2), 60)
  expect days_of(later.plan) == [
    "HAL 07:00, ALD 09:30 [11:10], HAL 11:10 [11:10], ALD 12:50 [14:30]",
    "HAL 07:40, BRI 09:30 [11:10], HAL 11:10 [11:10], BRI 12:50",
  ]
  expect later.stopped_by == [Name.ada]
  expect [plan, later.plan].map(it => first_forecast(it).profit()) == [986, 1195]

  // No plane has stopped a wave that went as far as was wanted.
  expect moved(plan, :flight(:bea, 2), 10) == Move { plan: later.plan }
}

test "a wave stops 30 minutes short of another, and at the ends of the day, with no plane to blame" {
  plan = airline_of([], waves: ["08:00", "12:00"])
  (at, minutes, expected) = each(
    (0, 900, "11:30, 12:00"),
    (1, -900, "08:00, 08:30"),
    (0, -900, "06:00, 12:00"),
    (1, 900, "08:00, 23:00"),
  )

  move = moved(plan, :wave(at), minutes)
  expect waves_of(move.plan) == expected and move.stopped_by.is_empty()
}

test "a loose flight moves no wave" {
  move = moved(one_wave(), :flight(:ada, 0), 600)
  expect days_of(move.plan) == days_of(one_wave()).map(day => day.replace("07:00", "07:40"))
  expect waves_of(move.plan) == "11:00" and move.stopped_by.is_empty()
}

fn changers(plan: Airline) -> List<Int> {
  plan.waves.map(
    wave => changes_among(flights_in(plan, wave), first_forecast(plan)).sum(it => it.count)
  )
}

test "a wave counts those who land with it and leave with it on another plane" {
  expect changers(one_wave()) == [42] and changers(two_waves()) == [15, 11]
  expect first_forecast(two_waves()).profit() == 5855
}

test "a wave doesn't count a loose flight's travelers, even if it's at the wave's time" {
  plan = one_wave().with_plane(scheduling.loosened(one_wave().planes[0], 1))
  from_brinsea = first_forecast(plan).journey(:brinsea, :aldermouth).flew
  expect 0 < from_brinsea < 42 and changers(plan) == [from_brinsea]
}

test "canceling a trip between two waves leaves the plane in both" {
  ada = scheduling.without_round_trip(two_waves().planes[0], 1) else panic("it's a round trip")
  expect first_forecast(two_waves().with_plane(ada)).profit() == 4787
}

test "the same flights sell the same tickets and cost the same, in waves or loose" (seed: u32) {
  plan = any_airline(seed)
  var loose = plan
  for wave in plan.waves { loose = loose.without_wave(wave) }
  expect first_forecast(plan) == first_forecast(loose)
  expect purchases.bill(loose, plan) == 0
  expect purchases.bill(Airline(), plan) == purchases.bill(Airline(), loose)
}
