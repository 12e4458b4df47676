import ./aircraft { Model, Name }
import ./airline { Airline }
import ./cities { City, Route }
import ./generators { generated_airline, roving_airline }
import ./notation { airline_of }
import ./plain_day
import ./report
import ./samples { keen, largest_airline }
import ./season { Outlook }

const busiest = Outlook { percent: 200, festival: :brinsea }

test "other people take the seats that a withdrawn flight's travelers leave" {
  // Each flight costs $1,750, and the gates $1,600. Thirty people pay $153 to go through Halfway,
  // which leaves six seats to Brinsea for the forty who'd pay $105.
  crowd = keen(30, :aldermouth, :brinsea) + keen(40, :halfway, :brinsea)
  flown = day.fly(airline_of(["ALD 09:00, HAL 11:00", "BRI 09:00, HAL 11:00"]), crowd)
  rebooked = Rebooking(flown)
  expect rebooked.profit_without([]) == 30 * 153 + 6 * 105 - 4 * 1750 - 1600
  expect rebooked.profit_without([0]) == 36 * 105 - 3 * 1750 - 1600
  expect rebooked.profit_without([0, 1]) == 36 * 105 - 2 * 1750 - 1600
  expect rebooked.profit_without([0, 1, 2, 3]) == -1600
}

test "a withdrawn flight's travelers take the next best, at its own fare" {
  // The nonstop is $170, and the change $153.
  airline = airline_of(["ALD 07:00, BRI 12:00", "ALD 09:00, HAL 12:00", "HAL 11:00, BRI 13:00"])
  flown = day.fly(airline, keen(10, :aldermouth, :brinsea))
  expect flown.fares() == 1700
  expect Rebooking(flown).profit_without([0]) == flown.profit() - 170 + day.cost(flown.flights[0])
}

test "with nothing withdrawn, any day sells just as it did" (
  trips: List<(Name, Model, City, City, u8)>,
  seed: u32,
) {
  set_time_limit(2m)
  for airline in [generated_airline(trips), roving_airline(seed)] {
    flown = day.fly(airline, travelers.crowd(seed, busiest))
    tickets = Rebooking(flown).tickets_without([])
    expect every at, sale in flown.sales { sale.count == tickets.count(ticket => ticket == at) }
    expect Rebooking(flown).profit_without([]) == flown.profit()
  }
}

fn compare_with_plain_model(airline: Airline, crowd: [Traveler], withdrawn: [Size]) {
  flown = day.fly(airline, crowd)
  expect Rebooking(flown).profit_without(withdrawn)
    == plain_day.profit_without(withdrawn, airline, crowd)
}

test "any flights can be withdrawn, as in the plain model" (seed: u32, picks: List<u8>) {
  set_time_limit(2m)
  airline = roving_airline(seed)
  withdrawn = picks.map(pick => Size(Int(pick) % airline.flights().size))
  compare_with_plain_model(airline, travelers.crowd(seed, Outlook {}), withdrawn)
}

test "a route of the largest airline, whose planes tie, is withdrawn as in the plain model" {
  set_time_limit(2m)
  (airline, crowd) = (largest_airline(), travelers.crowd(1, busiest))
  route = Route(:halfway, each(City.eskerby, City.brinsea))
  compare_with_plain_model(airline, crowd, report.flights_on(route, day.fly(airline, crowd)))
}
