import ./generators { roving_airline }
import ./notation { flying, minute }

fn at_the_hub(days: [Str]) -> List<Stay> { stays_at(:halfway, days.map(day => flying(day))) }

test "planes that meet need a gate each, and planes that take turns share one" {
  expect gates_needed(at_the_hub(["ALD 07:00, HAL 08:40", "BRI 07:25, HAL 09:05"])) == 2
  expect gates_needed(at_the_hub(["ALD 07:00, HAL 08:40", "BRI 07:30, HAL 09:10"])) == 1
  expect gates_needed(at_the_hub(["ALD 07:00, BRI 12:00"])) == 0
}

test "a plane doesn't hold a gate overnight" {
  expect at_the_hub(["HAL 07:00, ALD 09:00"]) == [
    Stay { from: minute("06:30"), until: minute("07:00") },
    Stay { from: minute("10:10"), until: minute("10:40") },
  ]
}

test "each gate costs more than the last" {
  expect [0, 1, 2, 3, 4].map(gate_rent) == [0, 200, 1200, 3200, 6200]
}

test "the rush hours cost more" {
  expect ["06:55", "07:00", "08:55", "09:00", "17:00", "19:00"].map(time => place_fee(minute(time)))
    == [350, 600, 600, 350, 600, 350]
}

test "two gates that are each used for 108 minutes of 18 hours stand empty nine tenths of the day" {
  expect percent_empty(at_the_hub(["ALD 07:00, HAL 09:58", "BRI 07:00, HAL 09:58"])) == 90
}

test "the gates that are drawn are the gates that are paid for" (spans: List<(u8, u8)>) {
  stays = spans.map(((from, length)) => Stay { from, until: Int(from) + length + turnaround })
  expect by_gate(stays).size == gates_needed(stays)
  expect by_gate(stays).sum(gate => gate.size) == stays.size
}

// Where a plane holds a gate at some time. It's none while it's in the air, or towed away.
fn standing_at(time: Int, flights: [plane.Flight]) -> City? {
  (first, last) = (try flights.first(), try flights.last())
  if time < first.departs - 30 or time >= last.arrives + 30 { return none }
  latest = flights.last_where(flight => flight.departs <= time) else return first.from
  if time < latest.arrives { none } else { latest.to }
}

test "any airline rents as many gates as a count at every minute finds it using" (seed: u32) {
  set_time_limit(2m)
  airline = roving_airline(seed)
  days = airline.planes.map(plane => plane.flights())
  standing = List.filled_by(clock.midnight, time => days.filter_map(day => standing_at(time, day)))
  for city in City.all {
    expect airline.gates_at(city) == standing.map(now => now.count(it => it == city)).max()
  }
}
