// A season of running the airline: its money, its plan for today and the days that it has flown.
import json { Json }
import ./aircraft { Name }
import ./airline { Airline }
import ./cities { City, hub }
import ./clock { Minute }
import ./day { Day }
import ./goals { Goal }
import ./plane { Plane, Stop }
import ./purchases
import ./season { Outlook }
import ./travelers { Traveler }

const starting_cash = 30_000

// What's remembered of a day. `goal` is the one that it met, if any.
pub data Entry { profit: Int, travelers: Int, changers: Int, goal: Goal? }

pub Entry is Json

pub fn Entry.grant(self) -> Int { @goal?.grant else 0 }

// `owned` is the airline as it last flew, and `bank` the money that it had then. The difference
// between `owned` and `plan` is paid for at take-off.
pub type Game {
  pub readonly seed: u32,
  pub readonly bank: Int,
  pub readonly owned: Airline,
  pub readonly plan: Airline,
  pub readonly log: List<Entry>,
}

pub Game is Json

// The two planes just miss each other at the hub, which is the first thing for a player to mend.
pub fn Game.new(seed: u32) -> Game {
  first =
    Airline().with_plane(shuttle(:ada, :aldermouth, 420)).with_plane(shuttle(:bea, :brinsea, 460))
  Game { seed, bank: starting_cash, owned: first, plan: first, log: [] }
}

fn shuttle(name: Name, city: City, start: Minute) -> Plane {
  cycle = aircraft.Model.pipit.minutes(hub, city) + plane.turnaround
  stops = List.filled_by(4, at => Stop {
    city: if at % 2 == 0 { hub } else { city },
    leaves: start + at * cycle,
  })

  Plane(name, :pipit, hub).with_stops(stops) else panic("two short trips fit in a day")
}

// The day that's being planned, counted from 1.
pub fn Game.today(self) -> Int { @log.size + 1 }

pub fn Game.outlook(self) -> Outlook { season.outlook(@seed, @today()) }

// The money that's left once the plan is paid for.
pub fn Game.cash(self) -> Int { @bank - purchases.bill(@owned, @plan) }

pub fn Game.worth(self) -> Int { @bank + purchases.resale_value(@owned) }

pub fn Game.has_met(self, goal: Goal) -> Bool { @log.any(entry => entry.goal == goal) }

// The council sets one goal at a time.
pub fn Game.goal(self) -> Goal? { Goal.all.first_where(goal => not @has_met(goal)) }

fn Game.bill_for(self, other: Airline) -> Int {
  purchases.bill(@owned, other.with_idle_parked(@owned))
}

// What changing to another plan would take from the cash.
pub fn Game.price_of(self, other: Airline) -> Int {
  @bill_for(other) - purchases.bill(@owned, @plan)
}

// An airline that's in debt can still make any plan that pays for itself.
pub fn Game.can_afford(self, other: Airline) -> Bool {
  claim result == (@bill_for(other) <= @bank or @bill_for(other) <= 0)

  @bill_for(other) <= max(@bank, 0)
}

pub fn Game.replan(edit self, other: Airline) -> Bool {
  claim result == (old self).can_afford(other)
  claim identical(
    self,
    if result { Game { ..old self, plan: other.with_idle_parked(@owned) } } else { old self },
  )

  // The cash changes by the price that the player was shown.
  claim if result { @cash() == old @cash() - (old self).price_of(other) }

  // Buying never puts an airline in debt, or deeper in it.
  claim if result { @cash() >= min(@bank, 0) }

  // Whatever edits led to the plan, a plane with nothing to fly isn't sent anywhere.
  claim if result {
    every plane in @plan.planes {
      every kept in @owned.planes {
        if plane.stops.is_empty() and (plane.name, plane.model) == (kept.name, kept.model) {
          plane.home == kept.home
        }
      }
    }
  }

  if not @can_afford(other) { return false }
  @plan = other.with_idle_parked(@owned)
  true
}

pub fn Game.fly(edit self) -> ignorable Day {
  // Tomorrow's planes are found where today's plan left them.
  claim identical(@owned, old @plan) and identical(@plan, old @plan)

  // Tomorrow's report is of this very day.
  claim @last_flown() is some(last) and last.fly_again() == result

  // The plan costs what the player was shown, and the log accounts for every other dollar.
  claim @log.size == old @log.size + 1 and @log[..old @log.size] == old @log
  claim @log.last() is some(last)
    and last.profit == result.profit()
    and @bank == old @cash() + last.profit + last.grant()

  // A grant is only paid for a goal that the day met, and never twice.
  claim if @log.last()?.goal is some(goal) { goal.is_met(result) and not (old self).has_met(goal) }

  flown = day.fly(@plan, crowd_on(@seed, @today()))
  entry = Entry {
    profit: flown.profit(),
    travelers: flown.travelers(),
    changers: flown.changers(),
    goal: if @goal() is some(goal) and goal.is_met(flown) { goal } else { none },
  }

  @bank = @cash() + entry.profit + entry.grant()
  @owned = @plan
  @log.push(entry)
  flown
}

// A Day isn't saved, since it can be flown again from these.
pub data PastDay { airline: Airline, seed: u32, number: Int }

pub fn Game.last_flown(self) -> PastDay? {
  if @log.is_empty() { none } else { PastDay { airline: @owned, seed: @seed, number: @log.size } }
}

pub fn PastDay.fly_again(self) -> Day { day.fly(@airline, crowd_on(@seed, @number)) }

// The people who really turn up.
pub fn crowd_on(seed: u32, number: Int) -> List<Traveler> {
  travelers.crowd((number << 32) + seed, season.outlook(seed, number))
}

// A forecast uses a different crowd from the real day's, so it's close but never certain.
pub fn typical_crowd(outlook: Outlook) -> List<Traveler> { travelers.crowd(0, outlook) }
