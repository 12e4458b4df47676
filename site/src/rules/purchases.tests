import ./aircraft { Name }
import ./generators { roving_airline }

// Settles up for one name at a time, and then for one slot at a time.
fn plain_bill(owned: Airline, plan: Airline) -> Int {
  var total = 0
  for name in Name.all {
    match (owned.plane(name), plan.plane(name)) {
      (some(was), some(now)) if was.model == now.model => if was.home != now.home {
        total += now.model.minutes(was.home, now.home) * now.model.running_cost
      }
      (sold, bought) => total += (bought?.model.price else 0) - (sold?.model.price else 0) * 3 / 4
    }
  }

  var spare = owned.flights().map(flight => flight.from)
  for flight in plan.flights() {
    if spare.find(flight.from) is some(at) {
      spare.remove(at)
    } else {
      total += flight.from.size * 400
    }
  }

  total - spare.sum(city => city.size * 300)
}

test "any change of plan costs what a plain model says" (seeds: (u32, u32), missing: (Name, Name)) {
  owned = roving_airline(seeds.0).without_plane(missing.0)
  plan = roving_airline(seeds.1).without_plane(missing.1)
  expect bill(owned, plan) == plain_bill(owned, plan)
  expect bill(plan, plan) == 0

  // Nobody gets rich by trading back and forth, or raises their rank by buying.
  expect bill(owned, plan) + bill(plan, owned) >= 0
  expect resale_value(plan) - bill(owned, plan) <= resale_value(owned)
}
