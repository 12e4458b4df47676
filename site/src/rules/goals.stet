// The milestones for which the islands' council pays a grant. In order, they teach the game.
import json { Json }
import ./cities { City }
import ./day { Day, Sale }
import ./report

pub table Goal | title: Str                       | target: Int | grant: Int {
  meeting      | "Make two planes meet"           | 2           | 10_000
  network      | "Sell 12 different journeys"     | 12          | 15_000
  feeder       | "Fly a feeder"                   | 1           | 15_000
  busy_hub     | "Connect 120 travelers in a day" | 120         | 25_000
  every_city   | "Serve all twelve cities"        | 12          | 40_000
  great_hub    | "Connect 750 travelers in a day" | 750         | 60_000
  everywhere   | "Sell 120 different journeys"    | 120         | 120_000
}

pub Goal is Json

pub table hint(goal: Goal) -> Str {
  :meeting    => "Travelers need 30 minutes to change at Halfway. Drag flights along the timetable, until each plane waits for the other’s passengers."
  :network    => "Pick a city on the map and add a round trip. Timed well, it sells journeys to every city you already serve."
  :busy_hub   => "Land together and leave together. Short changes sell more tickets than long ones."
  :feeder     => "A feeder loses on paper, but fills your other flights. Try a short hop from Eskerby or Fennick that lands just before a wave."
  :every_city => "When your planes’ days are full, buy another under Fleet."
  :great_hub  => "Bigger waves make more connections, but every plane in a wave needs its own gate."
  :everywhere => "A plane that sleeps in a far city brings people in before the first wave leaves."
}

// How near a day comes to the goal's target.
pub fn Goal.progress(self, flown: Day) -> Int {
  match self {
    :meeting => most_directions_connected(flown)
    :network | :everywhere => flown.journeys_sold()
    :busy_hub | :great_hub => flown.changers()
    :feeder => report.by_flight(flown).count(figures => figures.verdict() == :feeder)
    :every_city => City.all.count(city => flown.flights.any(flight => flight.to == city))
  }
}

pub fn Goal.is_met(self, flown: Day) -> Bool {
  // Two planes haven't met unless people went from one plane to another, both there and back.
  claim if self == :meeting and result {
    any there in flown.sales {
      any back in flown.sales {
        (back.offer.from, back.offer.to) == (there.offer.to, there.offer.from)
          and was_flown_on_two_planes(there, flown)
          and was_flown_on_two_planes(back, flown)
      }
    }
  }

  @progress(flown) >= @target
}

spec fn was_flown_on_two_planes(sale: Sale, flown: Day) -> Bool {
  sale.count > 0 and any one in sale.offer.legs {
    any other in sale.offer.legs { flown.flights[one].plane != flown.flights[other].plane }
  }
}

// It's 2 if people change planes in both directions between some pair of cities.
fn most_directions_connected(flown: Day) -> Int {
  journeys = flown.sales_with_a_change().map(sale => (sale.offer.from, sale.offer.to))
  if journeys.any(((from, to)) => journeys.has((to, from))) { 2 } else { min(journeys.size, 1) }
}
