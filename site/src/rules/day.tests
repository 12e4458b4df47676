import ./aircraft { Model, Name }
import ./samples { airline_of, generated_airline, keen }
import ./season

test "a small day adds up" {
  airline = airline_of(["ALD 07:00, HAL 09:00", "BRI 07:00, HAL 09:00"])
  crowd =
    keen(10, :aldermouth, :brinsea) + keen(30, :aldermouth, :halfway) + keen(5, :corvane, :halfway)
  day = fly(airline, crowd)

  // Ten fares of $153 divide as $75 and $78, and 26 of $104 fill the first flight.
  expect day.aboard == [36, 0, 0, 10]
  expect day.takings == [750 + 2704, 0, 0, 780]
  expect day.journey(:aldermouth, :halfway) == Journey { wanted: 30, flew: 26, turned_away: 4 }
  expect day.journey(:corvane, :halfway) == Journey { wanted: 5 }
  expect (day.travelers(), day.changers(), day.journeys_sold()) == (36, 10, 2)
  expect (day.running_costs(), day.place_fees(), day.gate_rent) == (5600, 1900, 1600)
  expect day.profit() == 4234 - 9100
}

test "an airline with no flights earns and spends nothing" {
  expect fly(Airline { planes: [] }, keen(3, :halfway, :brinsea)).profit() == 0
}

const ordinary_crowd = travelers.crowd(1, season.Outlook {})

test "any airline's books agree with each other" (trips: List<(Name, Model, City, City, u8)>) {
  day = fly(generated_airline(trips), ordinary_crowd)
  expect day.fares() == day.sales.sum(sale => sale.count * sale.offer.fare)
  expect day.travelers() == day.journeys.sum(journey => journey.flew)
  expect day.aboard.sum() == day.sales.sum(sale => sale.count * sale.offer.legs.size)
}
