import json
import random
import test_tabs { BrowserTab, css, open_tab }
import ../money { signed }
import ../player {
  early_flight, hold_and_move, open_game, open_on_phone, press_until, saved_plan, text_of,
}
import ../rules/aircraft { Model }
import ../rules/game { Game, game_owning }
import ../rules/notation { airline_of, days_of, flying }
import ../rules/plane { Plane }
import ../rules/samples { eight_in_waves, first_forecast, mixed_fleet, one_wave }
import ../rules/scheduling

with test_tabs

const first_flight = "Ada, Halfway to Aldermouth, 07:00"
const picked = css(".flight[aria-pressed=true]")

// Picks the flight, opens its menu and reads the choices.
fn choices(tab: BrowserTab, flight: Str) -> List<Text> {
  tab.click(flight)
  tab.click("More changes")
  tab.texts(css(".handover"))
}

fn choose(tab: BrowserTab, taker: Str) { tab.click(css(".handover", showing: taker)) }

fn has_swapped_first_trips(tab: BrowserTab) -> Bool {
  saved_plan(tab)[..2] == [
    "HAL 07:40, BRI 09:20, HAL 11:00, ALD 12:40",
    "HAL 07:00, ALD 08:40, HAL 11:00, BRI 12:40",
  ]
    and tab.attribute(picked, "aria-label") == "Bea, Halfway to Aldermouth, 07:00"
    and text_of(tab, "#cash, #forecast span") == "$30,000 | +$124"
}

test "a swap adds what it promised, keeps the flight picked, and is taken back by one Undo" {
  tab = open_tab("/")
  expect choices(tab, "Ada, Aldermouth to Halfway, 08:40") == ["Swap trips with Bea +$2,158 a day"]
  tab.press("escape")
  expect choices(tab, first_flight) == ["Swap trips with Bea +$2,158 a day"]
  choose(tab, "Bea")
  expect has_swapped_first_trips(tab)
  tab.click("Undo")
  expect saved_plan(tab)[..2] == days_of(Game(1).plan) and tab.is_disabled("Undo")
  expect text_of(tab, "#cash, #forecast") == "$30,000 | −$2,034 a day"
}

test "a plane with two trips in the air meanwhile is busy" {
  tab = open_tab("/")
  expect choices(tab, early_flight) == ["Bea is busy during this trip"]
  expect tab.is_disabled(css(".handover"))
}

test "a flight with no trip has no choices to hand one over" {
  tab = open_game(game_owning(Game(1).plan.with_plane(flying("HAL 07:00, ALD 08:40, DUN 10:20"))))
  for flight in [
    first_flight,
    "Ada, Aldermouth to Dunmarrow, 08:40",
    "Ada, Dunmarrow to Halfway, 10:20",
  ] {
    expect choices(tab, flight) == [] and tab.count(css("[role=menuitem]")) == 3
    tab.press("escape")
  }
}

test "trips that two models swap keep their waves, and are the same after a reload" {
  tab = open_game(game_owning(mixed_fleet()))
  expect text_of(tab, "#forecast") == "−$1,408 a day"
  expect choices(tab, "Ada, Brinsea to Halfway, 13:00, in the 14:40 wave")
    == ["Swap trips with Bea +$1,152 a day"]
  choose(tab, "Bea")
  expect tab.attribute(picked, "aria-label") == "Bea, Brinsea to Halfway, 13:10, in the 14:40 wave"
  expect text_of(tab, "#forecast") == "−$256 a day"
  tab.reload()
  expect text_of(tab, "#forecast") == "−$256 a day"
    and saved_plan(tab) == [
      "HAL 08:00 [08:00], ALD 09:40 [11:20], HAL 11:20 [11:20], ESK 13:15 [14:40]",
      "HAL 08:00 [08:00], COR 09:50 [11:20], HAL 11:20 [11:20], BRI 13:10 [14:40]",
      "08:00, 11:20, 14:40",
    ]
}

test "handovers are in fleet order, and a plane that's just been bought takes a trip for nothing" {
  tab = open_game(game_owning(one_wave()))
  tab.click("Fleet")
  tab.click("Buy the Curlew")
  expect text_of(tab, "#cash") == "$8,870,000"
  [bea, cleo] = choices(tab, "Ada, Aldermouth to Halfway, 09:20, in the 11:00 wave")
    else panic("there are two other planes")
  expect bea.starts_with("Swap trips with Bea") and cleo == "Give this trip to Cleo −$3,399 a day"
  choose(tab, "Cleo")
  expect saved_plan(tab) == [
    "HAL 11:00 [11:00], ALD 12:40",
    days_of(one_wave())[1],
    "HAL 07:00, ALD 09:30 [11:00]",
    "11:00",
  ]
  expect text_of(tab, "#cash, #forecast, .gates b") == "$8,870,000 | −$2,517 a day | 3 HAL gates"
}

test "a plane that's too slow for a trip's waves says so, until a flight leaves its wave" {
  plan = airline_of([], waves: ["08:00", "11:00"])
    .with_plane(flying("HAL 08:00 [08:00], ALD 09:30 [11:00]", model: :curlew))
    .with_plane(Plane(:bea, :pipit, :halfway))
  tab = open_game(game_owning(plan))
  expect choices(tab, "Ada, Aldermouth to Halfway, 09:30, in the 11:00 wave")
    == ["Give this trip to Bea Bea’s Pipit is too slow for those waves"]
  expect tab.is_disabled(css(".handover"))
  tab.press("escape")
  tab.click("In 11:00 wave")
  tab.click("Leave the 11:00 wave")
  expect choices(tab, "Ada, Aldermouth to Halfway, 09:30")
    == ["Give this trip to Bea +$1,240 a day"]
  choose(tab, "Bea")
  expect saved_plan(tab)[..2] == ["", "HAL 08:00 [08:00], ALD 09:40"]
}

test "a trip that's given is picked at its place in its new plane's day" {
  tab = open_game(game_owning(airline_of([
    "HAL 10:00, COR 11:40",
    "HAL 06:00, BRI 07:40, HAL 12:50, ALD 14:30",
  ])))
  expect choices(tab, "Ada, Corvane to Halfway, 11:40") == ["Give this trip to Bea +$1,102 a day"]
  choose(tab, "Bea")
  expect saved_plan(tab)[1] == "HAL 06:00, BRI 07:40, HAL 10:00, COR 11:40, HAL 13:20, ALD 15:00"
  expect tab.attribute(picked, "aria-label") == "Bea, Corvane to Halfway, 11:40"
}

test "a handover says so if its plane is somewhere else, or has no room" {
  days = [
    "HAL 06:00, COR 07:40",
    "BRI 12:00, HAL 15:00, ALD 17:00, HAL 19:00",
    "HAL 09:00 [09:00], BRI 12:00",
  ]
  tab = open_game(game_owning(airline_of(days, waves: ["09:00"])))
  expect choices(tab, "Ada, Halfway to Corvane, 06:00") == [
    "Give this trip to Bea Bea isn’t at Halfway then",
    "Give this trip to Cleo Cleo’s day can’t fit it",
  ]
  expect tab.is_disabled(css(".handover", showing: "Bea"))
    and tab.is_disabled(css(".handover", showing: "Cleo"))
}

test "a handover shows the price of any empty flight, and is disabled if that can't be paid" {
  plan = airline_of(["HAL 10:00, COR 11:40"]).with_plane(Plane(:bea, :pipit, :brinsea))
  flight = "Ada, Halfway to Corvane, 10:00"
  poor = open_game(game_owning(plan, bank: 1399))
  expect choices(poor, flight)
    == ["Give this trip to Bea You can’t afford $1,400 to fly empty first"]
  expect poor.is_disabled(css(".handover"))
  poor.close()
  tab = open_game(game_owning(plan, bank: 1400))
  expect choices(tab, flight)
    == ["Give this trip to Bea $0 a day Empty flights cost $1,400 more today"]
  choose(tab, "Bea")
  expect text_of(tab, "#cash") == "$0"
  tab.click("More changes")
  expect text_of(tab, ".handover")
    == "Give this trip to Ada $0 a day Empty flights cost $1,400 less today"
}

test "a night away that's added, given to another plane and canceled costs nothing in all" {
  plan = airline_of(["HAL 11:20, ALD 13:00"], waves: ["08:00", "21:20"])
    .with_plane(Plane(:bea, :curlew, :halfway))
  tab = open_game(game_owning(plan, bank: 500_000))
  offer = "Add a trip for Ada: Overnight, waves 21:20 and 08:00"
  tab.click("Corvane")
  expect tab.texts(offer) == ["Add for $8,600"]
  tab.click(offer)
  expect saved_plan(tab)[0] == "COR 06:20 [08:00], HAL 11:20, ALD 13:00, HAL 21:20 [21:20]"
  expect tab.attribute(picked, "aria-label") == "Ada, Halfway to Corvane, 21:20, in the 21:20 wave"
  tab.click("More changes")
  expect text_of(tab, ".handover")
    == "Give this trip to Bea −$2,307 a day Empty flights cost $880 more today"
  choose(tab, "Bea")
  expect saved_plan(tab)[1] == "COR 06:30 [08:00], HAL 21:20 [21:20]"
  expect text_of(tab, "#cash") == "$490,520"
  tab.click("Cancel round trip")
  tab.click("Fleet")
  expect text_of(tab, "#cash, #fleet li:last-child")
    == "$500,000 | Bea Curlew 0 flights · sleeps at Halfway Trade"
}

test "two planes can swap trips by the keys alone" {
  tab = open_tab("/")
  press_until(tab, "tab", first_flight)
  tab.press("enter")
  press_until(tab, "tab", "More changes")
  tab.press("enter")
  press_until(tab, "down", css(".handover"))
  tab.press("enter")
  expect has_swapped_first_trips(tab) and tab.is_focused("More changes")
}

test "two planes can swap trips by touch on a phone" {
  tab = open_on_phone(Game(1))
  for control in [first_flight, "More changes", css(".handover")] { tab.tap(control) }
  expect has_swapped_first_trips(tab)
}

// Whether all of a plane's choice shows in the menu, and the menu in the window.
fn can_read(tab: BrowserTab, taker: Name, height: Int) -> Bool {
  choice = css(".handover", showing: taker.title)
  (item, menu) = (tab.bounding_box(choice), tab.bounding_box(css(".floating-panel")))
  0.0 <= menu.x <= item.x
    and item.x + item.width <= menu.x + menu.width <= 360.0
    and 0.0 <= menu.y <= item.y
    and item.y + item.height <= menu.y + menu.height <= F64(height)
    and not tab.overflows_horizontally(choice)
}

test "on a phone with eight planes, each of the seven handovers can be read and made" {
  set_time_limit(2m)
  var plan = airline_of(["HAL 07:00, ALD 08:40"])
  for name in Name.all[1..] { plan = plan.with_plane(Plane(name, :albatross, :lorrimer)) }
  tab = open_on_phone(game_owning(plan), height: 400)
  tab.tap(first_flight)
  for taker in Name.all[1..] {
    tab.tap("More changes")
    expect tab.count(css(".handover")) == 7
    if not can_read(tab, taker, 400) {
      tab.finger_down(css(".floating-panel"), 100.0, 300.0)
      tab.finger_move(css(".floating-panel"), 100.0, 50.0)
      tab.finger_up()
    }

    expect can_read(tab, taker, 400)
    tab.tap(css(".handover", showing: taker.title))
    expect tab.attribute(picked, "aria-label") == "{taker.title}, Halfway to Aldermouth, 07:00"
  }
}

test "the keys skip disabled choices, so the menu takes the window's height to show them all" {
  days = ["HAL 07:00, ALD 08:40"] + List.filled(7, "BRI 12:00, HAL 15:00, ALD 17:00, HAL 19:00")
  tab = open_game(game_owning(airline_of(days)))
  tab.resize(360, 400)
  tab.click(first_flight)
  tab.press_in("More changes", "enter")
  expect Name.all[1..].all(taker => can_read(tab, taker, 400))
}

test "a handover by the keys in the middle of a drag keeps the wave where it's shown" {
  tab = open_game(game_owning(one_wave()))
  hold_and_move(tab, "Ada, Halfway to Aldermouth, 11:00, in the 11:00 wave", 60.0)
  tab.press_in("More changes", "enter")
  tab.press_in(css(".handover"), "enter")
  tab.pointer_up()
  expect saved_plan(tab) == [
    "HAL 07:00, ALD 10:20 [12:00], HAL 12:00 [12:00], BRI 13:40",
    "HAL 07:40, BRI 10:20 [12:00], HAL 12:00 [12:00], ALD 13:40",
    "12:00",
  ]
}

test "with eight full planes, a trip swaps with any of seven, and the forecast changes as promised" {
  tab = open_game(game_owning(eight_in_waves()))
  offers = choices(tab, "Ada, Halfway to Aldermouth, 07:30, in the 07:30 wave")
  expect offers.map(it => it.split(' ').list()[..4].join(" "))
    == Name.all[1..].map(name => "Swap trips with {name.title}")
  choose(tab, "Flo")
  changed = json.decode<Game>(tab.stored(:local, "game") else panic("it's saved")).plan
  (before, after) = (first_forecast(eight_in_waves()).profit(), first_forecast(changed).profit())
  expect changed != eight_in_waves()
    and offers[4] == "Swap trips with Flo {signed(after - before)} a day"
  expect text_of(tab, "#forecast span") == signed(after)
}

test "an open menu follows what another tab does to the plan" {
  tab = open_game(game_owning(airline_of(["HAL 07:00, ALD 08:40", "HAL 07:40, BRI 09:20"])))
  expect choices(tab, first_flight)[0].starts_with("Swap trips with Bea")
  later = airline_of(["HAL 07:00, ALD 08:40", "HAL 15:00, BRI 17:00"])
  tab.store(:local, "game", json.encode(game_owning(later)))
  expect text_of(tab, ".handover").starts_with("Give this trip to Bea")
  choose(tab, "Bea")
  expect saved_plan(tab)[..2] == ["", "HAL 07:00, ALD 08:40, HAL 15:00, BRI 17:00"]

  // The menu goes when its flight does.
  tab.click("More changes")
  tab.store(:local, "game", json.encode(game_owning(later.without_plane(:bea))))
  expect tab.count(css("[role=menuitem]")) == 0
}

test "Undo after swapping two trips that are alike leaves the edit before" {
  tab = open_tab("/")
  for flight in [
    first_flight,
    early_flight,
    "Bea, Halfway to Brinsea, 07:40",
    "Bea, Halfway to Brinsea, 11:00",
  ] {
    tab.click(flight)
    tab.click("Cancel round trip")
  }

  for control in ["Corvane", "Add a trip for Ada", "Add a trip for Bea"] { tab.click(control) }
  expect choices(tab, "Ada, Halfway to Corvane, 06:00") == ["Swap trips with Bea $0 a day"]
  choose(tab, "Bea")
  tab.click("Undo")
  expect saved_plan(tab)[..2] == ["HAL 06:00, COR 07:40", "HAL 06:00, COR 07:40"]
  expect text_of(tab, "#cash") == "$41,600"
  tab.click("Undo")
  expect saved_plan(tab)[..2] == ["HAL 06:00, COR 07:40", ""] and text_of(tab, "#cash") == "$47,800"
}

test "Undo after two models swap trips that are in the same waves leaves the edit before" {
  plan = airline_of(["HAL 08:00 [08:00], ALD 09:40 [11:20]"], waves: ["08:00", "11:20"])
    .with_plane(flying("HAL 08:00 [08:00], ALD 09:50 [11:20]", name: :bea, model: :curlew))
  tab = open_game(game_owning(plan, bank: 500_000))
  tab.click("Fleet")
  tab.click("Buy the Pipit")
  expect choices(tab, "Ada, Halfway to Aldermouth, 08:00, in the 08:00 wave")[0]
    == "Swap trips with Bea $0 a day"
  choose(tab, "Bea")
  tab.click("Undo")
  expect text_of(tab, "#cash, #fleet b") == "$440,000 | Ada | Bea | Cleo"
}

test "Undo after a handover in the middle of a drag leaves the drag, which is a step of its own" {
  tab = open_game(game_owning(one_wave()))
  hold_and_move(tab, "Ada, Halfway to Aldermouth, 11:00, in the 11:00 wave", 60.0)
  tab.press_in("More changes", "enter")
  tab.press_in(css(".handover"), "enter")
  tab.pointer_up()
  tab.click("Undo")
  expect saved_plan(tab) == [
    "HAL 07:00, ALD 10:20 [12:00], HAL 12:00 [12:00], ALD 13:40",
    "HAL 07:40, BRI 10:20 [12:00], HAL 12:00 [12:00], BRI 13:40",
    "12:00",
  ]
  tab.click("Undo")
  expect saved_plan(tab) == days_of(one_wave()) + ["11:00"] and tab.is_disabled("Undo")
}

// Four planes that each have one of a few days, so that many of their trips are alike.
fn lookalikes(seed: Int) -> Airline {
  days = [
    "HAL 08:00, COR 09:40",
    "HAL 08:00 [08:00], COR 09:40 [11:20]",
    "HAL 08:00 [08:00], COR 09:40 [11:20], HAL 15:00, ALD 17:00",
    "COR 06:20 [08:00], HAL 21:20",
  ]
  var rng = random.new(seed), built = airline_of([], waves: ["08:00", "11:20"])
  for name in Name.all[..4] {
    pipit = flying(days[rng.below(days.size)], name: name)
    model = Model.all[rng.below(2)]
    built = built.with_plane(scheduling.with_model(pipit, model) else panic("it's no slower"))
  }

  built
}

test "after any run of handovers, each Undo takes back just one, and each Redo makes it again" {
  set_time_limit(2m)
  tab = open_game(game_owning(lookalikes(each(0..3))))
  var saves: List<Text?> = [tab.stored(:local, "game")]
  for name in Name.all[..4] {
    for taker in Name.all[..4] {
      flight = css(".lane[aria-label={name.title}] .flight:first-child")
      if taker == name or tab.count(flight) == 0 { continue }
      tab.press_in(flight, "enter")
      tab.press_in("More changes", "enter")
      choice = css(".handover:not([aria-disabled=true], :disabled)", showing: taker.title)
      if tab.count(choice) == 0 {
        tab.press("escape")
        continue
      }

      tab.press_in(choice, "enter")
      saves.push(tab.stored(:local, "game"))
    }
  }

  expect saves.size > 3
  for save in saves.reversed()[1..] {
    tab.click("Undo")
    expect tab.stored(:local, "game") == save
  }

  expect tab.is_disabled("Undo")
  for save in saves[1..] {
    tab.click("Redo")
    expect tab.stored(:local, "game") == save
  }
}
