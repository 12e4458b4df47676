import ./aircraft { Model, Name }
import ./generators { generated_airline, roving_airline }
import ./notation { airline_of }
import ./plain_day { PlainDay }
import ./samples { keen, largest_airline }
import ./season

test "a small day adds up" {
  airline = airline_of(["ALD 07:00, HAL 09:00", "BRI 07:00, HAL 09:00"])
  crowd =
    keen(10, :aldermouth, :brinsea) + keen(30, :aldermouth, :halfway) + keen(5, :corvane, :halfway)
  day = fly(airline, crowd)

  // Ten fares of $153 divide as $75 and $78, and 26 of $104 fill the first flight.
  expect day.aboard == [36, 0, 0, 10]
  expect day.takings == [750 + 2704, 0, 0, 780]
  expect day.journey(:aldermouth, :halfway) == Journey { wanted: 30, flew: 26, turned_away: 4 }
  expect day.journey(:corvane, :halfway) == Journey { wanted: 5 }
  expect (day.travelers(), day.changers(), day.journeys_sold()) == (36, 10, 2)
  expect (day.running_costs(), day.place_fees(), day.gate_rent) == (5600, 1900, 1600)
  expect [489, 490, 609, 610].map(minute => day.fares_landed_by(minute)) == [0, 3454, 3454, 4234]
  expect day.profit() == 4234 - 9100
}

test "each of three legs is paid by its length" {
  // Ten fares of $174, over 349, 459 and 471 km.
  day = fly(
    airline_of(["KES 06:00, ALD 08:00, HAL 10:00, BRI 12:00"]),
    keen(10, :kestrelle, :brinsea),
  )
  expect day.aboard == [10, 10, 10, 0]
  expect day.takings == [470, 620, 650, 0]
}

test "an airline with no flights earns and spends nothing" {
  expect fly(Airline(), keen(3, :halfway, :brinsea)).profit() == 0
}

const ordinary_crowd = travelers.crowd(1, season.Outlook {})

test "any airline's books agree with each other" (trips: List<(Name, Model, City, City, u8)>) {
  day = fly(generated_airline(trips), ordinary_crowd)
  expect day.fares() == day.sales.sum(sale => sale.count * sale.offer.fare)
  expect day.travelers() == day.journeys.sum(journey => journey.flew)
  expect day.aboard.sum() == day.sales.sum(sale => sale.count * sale.offer.legs.size)
}

fn fly_beside_plain_model(airline: Airline, crowd: [Traveler]) -> ignorable Day {
  (day, plain) = (fly(airline, crowd), PlainDay(airline.flights(), airline.levels, crowd))
  for leg in 0..plain.flights.size {
    expect day.aboard[leg] == plain.aboard(leg).size
    expect day.takings[leg] == plain.tickets.sum(ticket => plain.paid_on(leg, ticket))
  }

  for from in City.all {
    for to in City.all {
      expect day.journey(from, to) == Journey {
        wanted: crowd.count(it => it.from == from and it.to == to),
        flew: plain.tickets.count(it => it.person.from == from and it.person.to == to),
        turned_away: plain.turned_away.count(it => it.from == from and it.to == to),
      }
    }
  }

  expect day.travelers() == plain.tickets.size
  expect day.changers() == plain.tickets.count(ticket => ticket.legs.size > 1)
  day
}

test "any airline fills as it does in a plain model" (trips: List<(Name, Model, City, City, u8)>) {
  set_time_limit(2m)
  fly_beside_plain_model(generated_airline(trips), ordinary_crowd)
}

test "the largest airline fills as in a plain model, on a day so busy that people are turned away" {
  set_time_limit(2m)
  crowd = travelers.crowd(1, season.Outlook { percent: 200, festival: :brinsea })
  day = fly_beside_plain_model(largest_airline(), crowd)
  expect day.journeys.any(journey => journey.turned_away > 0)
}

test "an airline with no hub, and its own fares, fills as in a plain model" (seed: u32) {
  set_time_limit(2m)
  fly_beside_plain_model(roving_airline(seed), travelers.crowd(seed, season.Outlook {}))
}

test "most airlines with no hub sell journeys of three legs, and turn people away" {
  days = List.filled_by(10, seed => fly(roving_airline(seed), ordinary_crowd))
  expect days.count(day => day.sales.any(it => it.count > 0 and it.offer.legs.size == 3)) > 5
  expect days.count(day => day.journeys.any(it => it.turned_away > 0)) > 5
}
