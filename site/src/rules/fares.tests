import ./notation { flying }

// Aldermouth to Halfway is 459 km, Halfway to Brinsea is 471, and end to end is 930.
fn through_the_hub() -> List<Flight> { flying("ALD 07:00, HAL 09:00, BRI 11:00").flights()[..2] }

test "a nonstop costs $40 and 14 cents a kilometer" {
  expect fare_for(through_the_hub()[..1], Map()) == 104
}

test "a journey with a change costs a tenth less than a nonstop would" {
  expect standard_fare(:aldermouth, :brinsea) == 170
  expect fare_for(through_the_hub(), Map()) == 153
}

// Its legs are 349, 459 and 471 km, and end to end is 1,278.
fn with_two_changes() -> List<Flight> {
  flying("KES 06:00, ALD 08:00, HAL 10:00, BRI 12:00").flights()[..3]
}

test "a second change takes another tenth off the fare" {
  expect standard_fare(:kestrelle, :brinsea) == 218
  expect fare_for(with_two_changes(), Map()) == 174
}

test "each of three routes moves a fare by its part of the distance" {
  (leg, fare) = each((0, 198), (1, 205), (2, 206))
  var levels: Levels = Map()
  levels[with_two_changes()[leg].route()] = 150
  expect fare_for(with_two_changes(), levels) == fare
}

test "a route's level moves its own part of a fare" {
  var levels: Levels = Map()
  levels[Route(:aldermouth, :halfway)] = 150
  expect fare_for(through_the_hub()[..1], levels) == 156
  expect fare_for(through_the_hub()[1..], levels) == 105
  expect fare_for(through_the_hub(), levels) == 190
}

test "the odd dollars of a fare go to a leg" {
  expect divide(100, [1, 1, 1]) == [33, 33, 34]
  expect divide(153, [459, 471]) == [75, 78]
  expect divide(1, [500, 1]) == [0, 1]
  expect divide(0, [3, 4]) == [0, 0]
}
