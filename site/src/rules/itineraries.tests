import ./notation { flying }

// The cities of each itinerary that has a change.
fn changes(days: [Str]) -> List<Text> {
  flights = days.flat_map(day => flying(day).flights())
  search(flights)
    .filter(legs => legs.size > 1)
    .map(legs => "{flights[legs[0]].from.code} " + legs.map(leg => flights[leg].to.code).join(" "))
}

test "planes that meet connect in both directions" {
  expect changes(["ALD 07:00, HAL 08:40", "BRI 07:00, HAL 08:40"]) == ["ALD HAL BRI", "BRI HAL ALD"]
}

test "a change of 29 minutes is too tight" {
  expect changes(["ALD 07:00, HAL 08:40", "BRI 07:01, HAL 08:41"]) == ["ALD HAL BRI"]
}

test "a near miss says how many minutes it's short by" {
  flights = flying("ALD 07:00, HAL 08:40").flights() + flying("BRI 07:25, HAL 09:05").flights()
  expect near_misses(flights)
    == [NearMiss { inbound: flights[2], onward: flights[1], minutes_short: 25 }]
}

test "each plane that joins a meeting connects with all the others" {
  days = [
    "ALD 07:00, HAL 08:40",
    "BRI 07:00, HAL 08:40",
    "COR 07:00, HAL 08:40",
    "DUN 07:00, HAL 08:40",
  ]
  expect changes(days[..3]).size == 6
  expect changes(days).size == 12
}

test "travelers change twice, but not three times" {
  found = changes(["KES 06:00, ALD 08:00, HAL 10:00, BRI 12:00, JUN 14:00"])
  expect found.has("KES ALD HAL BRI")
  expect not found.has("KES ALD HAL BRI JUN")
}

expect search([]).is_empty()
