// The milestones for which the islands' council pays a grant. In order, they teach the game.
import json { Json }
import ./cities { City }
import ./day { Day, Sale }
import ./plane { Flight }
import ./rebooking
import ./roles { Roles }

pub table Goal | title: Str                       | target: Int | grant: Int {
  meeting      | "Make two planes meet"           | 2           | 10_000
  network      | "Sell 12 different journeys"     | 12          | 15_000
  feeder       | "Fly a feeder"                   | 1           | 15_000
  busy_hub     | "Connect 120 travelers in a day" | 120         | 25_000
  every_city   | "Serve all twelve cities"        | 12          | 40_000
  great_hub    | "Connect 750 travelers in a day" | 750         | 60_000
  everywhere   | "Sell 120 different journeys"    | 120         | 120_000
}

pub Goal is Json

pub table hint(goal: Goal) -> Str {
  :meeting    => "Travelers need 30 minutes to change at Halfway. Drag flights along the timetable, until each plane waits for the other’s passengers."
  :network    => "Pick a city on the map and add a round trip. Timed well, it sells journeys to every city you already serve."
  :busy_hub   => "Add a wave above the timetable, and join flights to it, so that they land together and leave together. Short changes sell more tickets than long ones."
  :feeder     => "A feeder loses on paper, but the day would make no more without it. Try a short hop from Eskerby or Fennick that lands just before a wave with seats to spare."
  :every_city => "When your planes’ days are full, buy another under Fleet."
  :great_hub  => "Add waves through the day, and pick cities for trips that leave with one and return for the next. Bigger waves make more connections, but every plane in one needs its own gate."
  :everywhere => "A plane that sleeps in a far city brings people in before the first wave leaves."
}

// How near a day comes to the goal's target.
pub fn Goal.progress(self, flown: Day) -> Int {
  claim if self == :feeder { (result > 0) == has_flown_a_feeder(flown) }

  match self {
    :meeting => most_directions_connected(flown)
    :network | :everywhere => flown.journeys_sold()
    :busy_hub | :great_hub => flown.changers()
    :feeder => count_feeders(flown)
    :every_city => City.all.count(city => flown.flights.any(flight => flight.to == city))
  }
}

pub fn Goal.is_met(self, flown: Day) -> Bool {
  claim if self == :meeting and result { have_planes_met(flown) }
  claim if self == :feeder { result == has_flown_a_feeder(flown) }

  @progress(flown) >= @target
}

fn count_feeders(flown: Day) -> Int {
  claim (result > 0) == has_flown_a_feeder(flown)

  judged = Roles(flown)
  prove every leg, flight in flown.flights {
    (judged.flights[leg].verdict == :feeder)
      == (flown.takings[leg] < day.cost(flight)
        and rebooking.profit_of(flown, [Size(leg)]) <= flown.profit())
  }

  judged.feeder_flights()
}

// Some flight lost on paper, though the day would have made no more without it.
spec fn has_flown_a_feeder(flown: Day) -> Bool {
  opaque

  any leg, flight in flown.flights {
    flown.takings[leg] < day.cost(flight)
      and rebooking.profit_of(flown, [Size(leg)]) <= flown.profit()
  }
}

// People went from one plane to another, both there and back.
spec fn have_planes_met(flown: Day) -> Bool {
  opaque

  any there in flown.sales {
    any back in flown.sales {
      (back.offer.from, back.offer.to) == (there.offer.to, there.offer.from)
        and was_flown_on_two_planes(there, flown)
        and was_flown_on_two_planes(back, flown)
    }
  }
}

spec fn was_flown_on_two_planes(sale: Sale, flown: Day) -> Bool {
  sale.count > 0 and any one in sale.offer.legs {
    any other in sale.offer.legs { flown.flights[one].plane != flown.flights[other].plane }
  }
}

// It's 2 if people change planes in both directions between some pair of cities. Those who stay
// with one plane all the way don't count.
fn most_directions_connected(flown: Day) -> Int {
  claim if result >= 2 { have_planes_met(flown) }

  sales =
    flown.sales_with_a_change().filter(sale => takes_another_plane(sale.offer.legs, flown.flights))
  prove every sale in sales {
    flown.sales.has(sale) and was_flown_on_two_planes(sale, flown)
  }

  is_both_ways = sales.any(
    there => sales.any(
      back => back.offer.from == there.offer.to and back.offer.to == there.offer.from
    )
  )

  if is_both_ways { 2 } else { min(sales.size, 1) }
}

fn takes_another_plane(legs: [Size], flights: [Flight]) -> Bool {
  legs.any(leg => flights[leg].plane != flights[legs[0]].plane)
}
