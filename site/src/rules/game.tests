import random
import ./aircraft { Model }
import ./generators { generated_airline }
import ./notation { flying }
import ./scheduling
import ./trips

// These two are for page tests too. They're here because no other file can write a Game's fields.

// A new game, but with money to spare.
pub fn rich_game(bank: Int = 1_000_000, seed: u32 = 1) -> Game { Game { ..Game(seed), bank } }

// A game on its first day, which already owns this airline, and so has nothing to pay for it.
pub fn game_owning(plan: Airline, bank: Int = 9_000_000) -> Game {
  Game { ..Game(1), bank, owned: plan, plan }
}

fn ada(game: Game) -> Plane { game.plan.plane(:ada) else panic("she's in the fleet") }

fn with_trip_to(city: City, game: Game) -> Airline {
  game.plan.with_plane((trips.loose(ada(game), hub, city) else panic("it fits")).plane)
}

test "a round trip costs a slot at each end, and is free to take back before it flies" {
  var game = Game(1)
  expect game.replan(with_trip_to(:corvane, game))
  expect game.cash() == 30_000 - 4000 - 3200
  expect game.replan(Game(1).plan)
  expect game.cash() == 30_000
}

test "once a round trip has flown, its slots sell for three quarters" {
  var game = Game(1)
  expect game.replan(with_trip_to(:corvane, game))
  game.fly()
  expect game.price_of(Game(1).plan) == -5400
}

test "a plane that costs more than there is in the bank is refused" {
  var game = Game(1)
  expect not game.replan(game.plan.with_plane(Plane(:cleo, :pipit, hub)))
  expect game == Game(1)
}

test "the last dollar can be spent, and no more" {
  wanted = with_trip_to(:corvane, Game(1))
  expect Game { ..Game(1), bank: 7200 }.can_afford(wanted)
  expect not Game { ..Game(1), bank: 7199 }.can_afford(wanted)
}

test "an airline in debt can retime and sell, but not buy" {
  game = Game { ..Game(1), bank: -500 }
  expect game.can_afford(game.plan.with_plane(scheduling.retimed(ada(game), 2, 660)))
  expect game.can_afford(game.plan.without_plane(:bea))
  expect not game.can_afford(with_trip_to(:corvane, game))
}

test "another model is bought with the old one as part payment" {
  game = Game(1)
  larger = scheduling.with_model(ada(game), :curlew) else panic("it's faster")
  expect game.price_of(game.plan.with_plane(larger)) == 130_000 - 45_000
}

test "a plane whose day now starts elsewhere flies there once, and pays for it" {
  var game = Game(1)
  moved = scheduling.first_flight_last(ada(game)) else panic("it fits")
  expect game.replan(game.plan.with_plane(moved))
  expect purchases.positioning_flights(game.owned, game.plan).map(it => (it.from, it.to))
    == [(hub, :aldermouth)]
  expect game.cash() == 30_000 - 70 * 20
  game.fly()
  expect purchases.positioning_flights(game.owned, game.plan).is_empty()
}

test "a plane that's sold and bought back before take-off is still where it landed" {
  var game = Game(1)
  expect game.replan(game.plan.with_plane(flying("ALD 07:00, HAL 09:00")))
  game.fly()
  expect game.replan(game.plan.without_plane(:ada))
  bought_back = game.plan.with_plane(Plane(:ada, :pipit, hub))
  expect game.price_of(bought_back) == 45_000
  expect game.replan(bought_back)
  game.fly()
  expect ada(game).home == :aldermouth
}

// Sells and buys at random over several days, and keeps its own list of who has been sold today.
test "over any run of trades, a sold plane comes back for what she sold for, and others are new" (
  seed: u32,
) {
  var rng = random.new(seed), game = Game { ..Game(1), bank: 100_000_000 }
  var sold = List<(Plane, Int)>()
  for _ in 0..100 {
    (fleet, cash) = (copy game.plan.planes, game.cash())
    free = Name.all.filter(name => fleet.all(it => it.name != name))
    match rng.below(10) {
      0 => {
        // The day's travelers make no difference, so they're left out.
        game = Game { ..game, bank: cash, owned: game.plan }
        sold.clear()
      }
      1..=4 if not fleet.is_empty() => {
        Plane { name, model, .. } = fleet[rng.below(fleet.size)]

        // Her slots go first, so that what follows is the price of the plane alone.
        expect game.replan(game.plan.with_plane(Plane(name, model, hub)))
        without_slots = game.cash()
        expect game.replan(game.plan.without_plane(name))
        if game.owned.plane(name) is some(hers) and sold.all(it => it.0.name != name) {
          sold.push((hers, game.cash() - without_slots))
        }
      }
      else => {
        model = Model.all[rng.below(Model.all.size)]
        offer = purchases.for_sale(game.owned, game.plan, model)
        expect (offer is none) == free.is_empty()
        bought = offer else continue
        expect game.replan(game.plan.with_plane(bought))
        back = sold
          .filter(it => it.0.model == model and free.has(it.0.name))
          .min_by(it => Int(it.0.name))
        if copy back is some((hers, price)) {
          expect game.plan.plane(hers.name) == Plane(hers.name, model, hers.home)
          expect bought.name == hers.name and cash - game.cash() == price
          sold.retain(it => it.0.name != hers.name)
        } else {
          unused = free.filter(name => game.owned.plane(name) is none)
          expect bought.name == (unused + free)[0] and cash - game.cash() == model.price
        }

        // A trip from anywhere gives her slots to sell, and a place of her own to sleep.
        from = City.all[rng.below(City.all.size)]
        if trips.loose(bought, from, hub) is some(trip) {
          expect game.replan(game.plan.with_plane(trip.plane))
        }
      }
    }
  }
}

test "a new plane is delivered to its first stop" {
  plan = Game(1).plan.with_plane(flying("COR 07:00, HAL 09:00", name: :cleo))
  expect purchases.positioning_flights(Game(1).owned, plan).is_empty()
}

test "the first goal isn't met until the planes do, and its grant is paid once" {
  var game = Game(1)
  game.fly()
  expect game.replan(game.plan.with_plane(scheduling.retimed(ada(game), 2, 660)))
  game.fly()
  game.fly()
  expect game.log.map(entry => entry.goal == :meeting) == [false, true, false]
  expect game.cash() == 30_000 + 10_000 + game.log.sum(entry => entry.profit)
}

test "a new airline is worth its cash, and three quarters of its planes and slots" {
  expect Game(1).worth() == 30_000 + 90_000 + 8 * 4000 * 3 / 4
}

test "a plan that hasn't been paid for adds nothing to the airline's worth" {
  var game = Game(1)
  expect game.replan(with_trip_to(:corvane, game))
  expect game.worth() == Game(1).worth()
}

test "however the plan changes between days, a plane leaves from where it last landed" (
  plans: List<List<(Name, Model, City, City, u8)>>,
) {
  var owned = Airline(), landed = Map<(Name, Model), City>()
  for wanted in plans {
    plan = generated_airline(wanted)
    landed.retain((plane, _) => plan.planes.any(it => (it.name, it.model) == plane))
    for flight in (plan.flights() + purchases.positioning_flights(owned, plan)).sorted_by(
      it => it.departs
    ) {
      if landed.get((flight.plane, flight.model)) is some(city) { expect flight.from == city }
      landed[(flight.plane, flight.model)] = flight.to
    }

    owned = plan
  }
}

test "an empty flight comes out of the bank on the day that it's flown, and not again" {
  var game = Game(1)
  expect game.replan(
    game.plan.with_plane(scheduling.first_flight_last(ada(game)) else panic("it fits"))
  )
  for _ in 0..2 {
    game.fly()
    expect game.bank == 30_000 - 70 * 20 + game.log.sum(entry => entry.profit + entry.grant())
  }
}

test "each day has its own travelers, and so do the forecast and another game" {
  // Demand has stopped growing by these days, and they have no festival.
  (days, outlook) = ([21, 22, 23, 26], Outlook { percent: 200 })
  var crowds: List<List<Traveler>> = [typical_crowd(outlook)]
  for seed in [u32(0), 1] {
    expect days.all(number => season.outlook(seed, number) == outlook)
    for number in days { crowds.push(crowd_on(seed, number)) }
  }

  expect Set.of(crowds).size == 9
}

test "the day that's flown has the demand and the festival that were announced" {
  var game = Game(1)
  for _ in 0..6 {
    outlook = game.outlook()
    flown = game.fly()
    for city in City.all {
      expected = travelers.demand(hub, city, outlook)
      expect F64(flown.journey(hub, city).wanted).is_near(expected, expected * 0.15 + 0.5)
    }
  }
}
