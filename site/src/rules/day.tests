import ./aircraft { Model, Name }
import ./samples { airline_of, generated_airline, keen, largest_airline }
import ./season

test "a small day adds up" {
  airline = airline_of(["ALD 07:00, HAL 09:00", "BRI 07:00, HAL 09:00"])
  crowd =
    keen(10, :aldermouth, :brinsea) + keen(30, :aldermouth, :halfway) + keen(5, :corvane, :halfway)
  day = fly(airline, crowd)

  // Ten fares of $153 divide as $75 and $78, and 26 of $104 fill the first flight.
  expect day.aboard == [36, 0, 0, 10]
  expect day.takings == [750 + 2704, 0, 0, 780]
  expect day.journey(:aldermouth, :halfway) == Journey { wanted: 30, flew: 26, turned_away: 4 }
  expect day.journey(:corvane, :halfway) == Journey { wanted: 5 }
  expect (day.travelers(), day.changers(), day.journeys_sold()) == (36, 10, 2)
  expect (day.running_costs(), day.place_fees(), day.gate_rent) == (5600, 1900, 1600)
  expect [489, 490, 609, 610].map(minute => day.fares_landed_by(minute)) == [0, 3454, 3454, 4234]
  expect day.profit() == 4234 - 9100
}

test "each of three legs is paid by its length" {
  // Ten fares of $174, over 349, 459 and 471 km.
  day = fly(
    airline_of(["KES 06:00, ALD 08:00, HAL 10:00, BRI 12:00"]),
    keen(10, :kestrelle, :brinsea),
  )
  expect day.aboard == [10, 10, 10, 0]
  expect day.takings == [470, 620, 650, 0]
}

test "an airline with no flights earns and spends nothing" {
  expect fly(Airline(), keen(3, :halfway, :brinsea)).profit() == 0
}

const ordinary_crowd = travelers.crowd(1, season.Outlook {})

test "any airline's books agree with each other" (trips: List<(Name, Model, City, City, u8)>) {
  day = fly(generated_airline(trips), ordinary_crowd)
  expect day.fares() == day.sales.sum(sale => sale.count * sale.offer.fare)
  expect day.travelers() == day.journeys.sum(journey => journey.flew)
  expect day.aboard.sum() == day.sales.sum(sale => sale.count * sale.offer.legs.size)
}

// A slow, plain day. Each traveler tries every chain of flights afresh, shortest first.
fn plainly_aboard(flights: [Flight], crowd: [Traveler]) -> List<Int> {
  var aboard = List.filled(flights.size, 0)
  for person in crowd {
    var best = List<Size>(), to_beat = person.limit + 1
    for chain in open_chains(flights, aboard, [person.from], 0, person.to)
        .sorted_by(it => it.size) {
      legs = chain.map(at => flights[at])
      minutes =
        legs[legs.size - 1].arrives - legs[0].departs + (legs[0].departs - person.wanted).abs() / 3
      cents = fares.fare_for(legs, Map()) * 100 + minutes * person.kind.cents_per_minute
      if cents < to_beat { (best, to_beat) = (chain, cents) }
    }

    for at in best { aboard[at] += 1 }
  }

  aboard
}

fn open_chains(
  flights: [Flight],
  aboard: [Int],
  visited: [City],
  ready: Int,
  goal: City,
) -> List<List<Size>> {
  here = visited[visited.size - 1]
  if here == goal { return [[]] }
  var chains = List<List<Size>>()
  for at, flight in flights {
    if visited.size > 3 or flight.from != here or flight.departs < ready { continue }
    if visited.has(flight.to) or aboard[at] == flight.model.seats { continue }
    for rest in open_chains(flights, aboard, visited + [flight.to], flight.arrives + 30, goal) {
      chains.push([at] + rest)
    }
  }

  chains
}

test "any airline fills as it does in a plain model" (trips: List<(Name, Model, City, City, u8)>) {
  set_time_limit(2m)
  airline = generated_airline(trips)
  expect fly(airline, ordinary_crowd).aboard == plainly_aboard(airline.flights(), ordinary_crowd)
}

test "so does the largest airline, on a day so busy that people are turned away" {
  crowd = travelers.crowd(1, season.Outlook { percent: 200, festival: :brinsea })
  day = fly(largest_airline(), crowd)
  expect day.journeys.any(journey => journey.turned_away > 0)
  expect day.aboard == plainly_aboard(day.flights, crowd)
}
