import ./aircraft { Model }
import ./notation { flying, minute }
import ./travelers { Kind }

// From Aldermouth to Brinsea, the nonstop takes 125 minutes for $170, and the change takes 170 for
// $153.
fn two_ways() -> Desk {
  days = ["ALD 07:00, BRI 12:00", "ALD 07:00, HAL 12:00", "HAL 08:40, BRI 12:00"]
  Desk(days.flat_map(day => flying(day).flights()), Map())
}

fn someone(kind: Kind, from: City = :aldermouth, limit: Int = 100_000) -> Traveler {
  Traveler { from, to: :brinsea, kind, wanted: minute("07:00"), limit }
}

fn fare_paid(edit desk: Desk, traveler: Traveler) -> Int? {
  :bought(at) = desk.sell(traveler) else return none
  desk.offers[at].fare
}

test "a business traveler pays for the nonstop, and a backpacker changes to save money" {
  var desk = two_ways()
  expect fare_paid(edit desk, someone(:business)) == 170
  expect fare_paid(edit desk, someone(:backpacker)) == 153
  expect desk.aboard == [1, 0, 1, 0, 1, 0]
}

test "one full leg closes an itinerary, and takes no seat on the other" {
  var desk = two_ways()
  for _ in 0..36 {
    expect fare_paid(edit desk, someone(:family, from: :halfway)) == 105
  }

  expect fare_paid(edit desk, someone(:backpacker)) == 170
  expect desk.aboard == [1, 0, 0, 0, 36, 0]
}

test "when every way is full, people are turned away" {
  var desk = two_ways()
  for _ in 0..72 { expect desk.sell(someone(:business)) is :bought(_) }
  expect desk.sell(someone(:business)) == :turned_away
}

test "someone flies up to their limit, and not a cent past it" {
  var desk = two_ways()
  expect desk.sell(someone(:backpacker, limit: 15_300 + 170 * 18 - 1)) == :took_the_boat
  expect fare_paid(edit desk, someone(:backpacker, limit: 15_300 + 170 * 18)) == 153
}

test "between equal flights, a traveler takes the one nearer the time they wanted" {
  var desk = Desk(flying("HAL 07:00, BRI 09:00, HAL 17:00, BRI 19:00").flights(), Map())
  _ = desk.sell(Traveler { ..someone(:family, from: :halfway), wanted: minute("13:00") })
  expect desk.aboard == [0, 0, 1, 0]
}

test "every model sells its last seat, and no more" {
  (model, seats) = each((Model.pipit, 36), (Model.curlew, 64), (Model.albatross, 110))
  var desk = Desk(flying("ALD 07:00, BRI 12:00", model: model).flights(), Map())
  for _ in 0..seats { expect desk.sell(someone(:family)) is :bought(_) }
  expect desk.sell(someone(:family)) == :turned_away
}
