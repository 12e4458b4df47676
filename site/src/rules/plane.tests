fn shuttle(out: Minute, back: Minute) -> Plane? {
  Plane(:ada, :pipit, :halfway)
    .with_stops([Stop { city: :halfway, leaves: out }, Stop { city: :aldermouth, leaves: back }])
}

fn lines(flights: [Flight]) -> List<Text> {
  flights.map(
    it => "{it.from.code} {clock.time_text(it.departs)} {it.to.code} {clock.time_text(it.arrives)}"
  )
}

test "the last flight of the day returns to where the first one leaves" {
  plane = shuttle(360, 480) else panic("it fits")
  expect lines(plane.flights()) == ["HAL 06:00 ALD 07:10", "ALD 08:00 HAL 09:10"]
}

test "a plane needs half an hour on the ground" {
  expect shuttle(360, 460) is not none
  expect shuttle(360, 459) is none
}

test "nothing leaves before the airports open, or lands after the curfew" {
  expect shuttle(359, 480) is none
  expect shuttle(360, 1310) is not none
  expect shuttle(360, 1311) is none
}

test "a flight has to go somewhere" {
  expect Plane(:ada, :pipit, :halfway).with_stops([Stop { city: :halfway, leaves: 400 }]) is none
}

test "a plane that slept somewhere else flies to its first stop before dawn" {
  plane = shuttle(360, 480) else panic("it fits")
  expect plane.positioning_flight(:halfway) is none
  first = plane.positioning_flight(:brinsea) else panic("it has to move")
  expect lines([first]) == ["BRI 04:20 HAL 05:30"]
}

test "a saved plane whose day can't be flown isn't read" {
  saved = json.encode(shuttle(360, 480) else panic("it fits"))
  expect json.try_decode<Plane>(saved) is not none
  expect json.try_decode<Plane>(saved.replace("480", "400")) is none
}
