// The first forecast has 4, 29, 20 and 15 people on Ada's flights, at $104. Sixteen of the 29 go on
// to Brinsea, and their $153 divides as $75 and $78. A flight costs $1,750, or $2,000 in the rush
// hour.
import json
import test_tabs { BrowserTab, css, open_tab }
import ../money { signed }
import ../player { early_flight, feeder_game, hold_and_move, open_game, open_on_phone, text_of }
import ../rules/aircraft { Name }
import ../rules/airline { Airline }
import ../rules/cities { Route }
import ../rules/game { Game, rich_game }
import ../rules/generators { small_hub }
import ../rules/plane { Plane }
import ../rules/samples { false_feeder, four_spokes, largest_airline, true_feeder }
import ../rules/trips

with test_tabs

test "the report shows that a losing route feeds the other, and which flight does it" {
  tab = open_tab("/")
  tab.click("Routes")
  expect tab.is_disabled("Yesterday")
  expect tab.texts(css(".report tr"))[1..]
    == ["HAL–BRI 47% −$542 $1,200 Feeder adds $658", "HAL–ALD 47% −$892 $1,248 Feeder adds $356"]
  tab.click("HAL–ALD")
  expect tab.texts(css(".report tr"))[1..] == [
    "07:00 HAL→ALD 11% −$1,584 $0 Drain adds −$2,000",
    "08:40 ALD→HAL 80% +$552 $1,248 Earner",
    "10:20 HAL→ALD 55% +$330 $0 Earner",
    "12:00 ALD→HAL 41% −$190 $0 Drain adds −$869",
  ]
  expect text_of(tab, "#fed li") == "HAL–BRI $1,248"
  tab.click("08:40 ALD→HAL")
  expect text_of(tab, ".summary b") == "Aldermouth → Halfway, 08:40–09:50"
}

test "a higher fare empties seats, and stops at its limit" {
  tab = open_tab("/")
  tab.click("Routes")
  tab.click("HAL–ALD")
  for _ in 0..6 { tab.click("Raise the fare") }
  expect text_of(tab, "#fare") == "Today’s fare is $166 160% of the standard"
  expect tab.is_disabled("Raise the fare")

  // Four people pay $166, and seven pay $198 to go on, which divides as $97 and $101.
  expect tab.texts(css(".report tr"))[2] == "08:40 ALD→HAL 30% −$657 $707 Drain adds −$282"
  tab.click("All routes")
  expect tab.count(css("#feeders")) == 0
}

test "a fare that's been set outlasts a change of timetable, and a reload" {
  tab = open_tab("/")
  tab.click("Routes")
  tab.click("HAL–ALD")
  tab.click("Lower the fare")
  tab.press_in(early_flight, "right")
  tab.reload()
  tab.click("Routes")
  tab.click("HAL–ALD")
  expect text_of(tab, "#fare") == "Today’s fare is $93 90% of the standard"
}

test "a flown day opens its report, until the plan changes" {
  var expected = Game(1)
  results = report.by_route(expected.fly()).values().map(it => it.on_paper()).sorted().reversed()
  tab = open_game(Game(1))
  tab.click("Fly the day")
  tab.click("Skip")
  expect text_of(tab, ".segmented [aria-pressed=true]") == "Yesterday"
  expect tab.texts(css(".report td:nth-child(3)")) == results.map(signed)
  tab.press_in(early_flight, "right")
  expect text_of(tab, ".segmented [aria-pressed=true]") == "Today’s forecast"
}

test "the report is yesterday's again once a drag is canceled, or a move is undone" {
  which_day = ".segmented [aria-pressed=true]"
  tab = open_game(Game(1))
  tab.click("Fly the day")
  tab.click("Skip")
  expect text_of(tab, which_day) == "Yesterday"
  before = text_of(tab, ".report tr, #feeders li")
  hold_and_move(tab, early_flight, 40.0)
  expect text_of(tab, which_day) == "Today’s forecast"
  expect text_of(tab, ".report tr, #feeders li") != before
  tab.press("escape")
  tab.pointer_up()
  expect text_of(tab, which_day) == "Yesterday"
  expect text_of(tab, ".report tr, #feeders li") == before
  tab.press_in(early_flight, "right")
  expect text_of(tab, which_day) == "Today’s forecast"
  tab.click("Undo")
  expect text_of(tab, which_day) == "Yesterday"
}

test "yesterday's report is of the day that was paid for, whatever has changed since" {
  var saved = Game(1)
  saved.fly()
  expect saved.replan(saved.plan.with_level(Route(:halfway, :aldermouth), 140))
  bank = saved.bank
  flown = saved.fly()
  expect saved.replan(saved.plan.with_level(Route(:halfway, :aldermouth), 70).without_plane(:bea))

  tab = open_game(saved)
  tab.click("Routes")
  tab.click("Yesterday")
  results = report.by_route(flown).values().map(it => it.on_paper()).sorted().reversed()
  expect tab.texts(css(".report td:nth-child(3)")) == results.map(signed)
  tab.click("Books")
  expect text_of(tab, "#accounts div:last-child") == "Profit {signed(saved.bank - bank)}"
}

test "a route's page closes when its last flight is canceled" {
  tab = open_tab("/")
  tab.click("Routes")
  tab.click("HAL–ALD")
  for flight in [early_flight, "Ada, Halfway to Aldermouth, 07:00"] {
    tab.click(flight)
    tab.click("Cancel round trip")
  }

  expect text_of(tab, ".report .link") == "HAL–BRI"
}

fn four_spokes_game() -> Game {
  var game = Game(1)
  expect game.replan(four_spokes())
  game
}

fn row(tab: BrowserTab, label: Str) -> Text {
  tab.texts(css(".report tr")).first_where(it => it.starts_with(label)) else panic("no such row")
}

test "a route that the airline would do better without is a drain, whatever it feeds" {
  tab = open_game(four_spokes_game())
  tab.click("Routes")
  expect text_of(tab, "#forecast") == "+$2,948 a day"
  expect text_of(tab, ".report .link") == "HAL–ALD | HAL–BRI | HAL–COR | HAL–DUN"
  expect text_of(tab, ".verdict") == "Earner | Earner | Feeder | Drain"
  tab.click("HAL–DUN")
  expect row(tab, "09:40").contains(" +$17 ") and row(tab, "09:40").ends_with(" Earner")
}

test "what a losing route adds is written under its role, and follows the plan" {
  tab = open_game(four_spokes_game())
  tab.click("Routes")
  expect row(tab, "HAL–DUN").ends_with(" −$266 $276 Drain adds −$406")
  expect row(tab, "HAL–COR").ends_with(" −$140 $1,047 Feeder adds $227")
  expect tab.count(css(".adds")) == 2
  tab.click("Bea, Halfway to Dunmarrow, 08:00")
  tab.click("Cancel round trip")
  expect text_of(tab, "#forecast") == "+$3,554 a day"
  expect row(tab, "HAL–COR").ends_with(" −$140 $1,047 Feeder adds $907")
}

test "what a losing flight adds is written under its role, whatever its route does" {
  tab = open_game(feeder_game(true_feeder()))
  tab.click("Routes")
  expect row(tab, "HAL–FEN").ends_with(" −$1,577 $1,050 Drain adds −$842")
  tab.click("HAL–FEN")
  expect row(tab, "08:25").ends_with(" −$369 $1,050 Feeder adds $366")
}

test "only a flight that pays its way is listed as earning its keep" {
  tab = open_game(feeder_game(false_feeder()))
  tab.click("Routes")
  expect tab.count(css("#feeders")) == 0
  tab.click("HAL–ESK")
  expect row(tab, "11:20").ends_with(" −$407 $792 Drain adds −$266")
  other = open_game(feeder_game(true_feeder()))
  other.click("Routes")
  expect text_of(other, "#feeders li")
    == "08:25 Fennick → Halfway Loses $369 on paper, but adds $366. Feeds $1,050 to HAL–COR."
}

test "a flight can earn its keep by freeing seats on another, though it feeds nothing" {
  var saved = rich_game()
  expect saved.replan(small_hub(53))
  tab = open_game(saved)
  tab.click("Routes")
  expect tab.texts(css("#feeders li")).any(
    line => line.starts_with("12:35 Aldermouth → Halfway") and line.ends_with("but adds $221.")
  )
}

test "yesterday is judged with its own timetable, fares and travelers" {
  // With the real travelers the 11:20 is a feeder, though it's a drain in the forecast.
  var saved = feeder_game(false_feeder())
  saved.fly()
  expect saved.replan(true_feeder().with_level(Route(:halfway, :brinsea), 160))
  tab = open_game(saved)
  tab.click("Routes")
  tab.click("Yesterday")
  expect text_of(tab, "#feeders b") == "11:20 Halfway → Eskerby"
  tab.click("HAL–ESK")
  expect text_of(tab, ".verdict") == "Drain | Drain | Feeder | Drain"
  expect row(tab, "11:20").ends_with(" −$260 $1,008 Feeder adds $139")
}

test "the figures follow a drag, and the roles catch up when it's dropped" {
  tab = open_tab("/")
  tab.click("Routes")
  hold_and_move(tab, early_flight, 40.0)
  expect tab.count(css(".report .gain")) == 2 and text_of(tab, ".verdict") == "Feeder | Feeder"
  tab.pointer_up()
  expect tab.count(css(".report .gain")) == 2 and text_of(tab, ".verdict") == "Earner | Earner"
}

test "the list of feeders keeps its times and figures during a drag" {
  tab = open_game(feeder_game(true_feeder()))
  tab.click("Routes")
  before = text_of(tab, "#feeders li")
  hold_and_move(tab, "Ada, Fennick to Halfway, 08:25", 470.0)
  expect text_of(tab, "#feeders li") == before and before.starts_with("08:25 Fennick")
  tab.pointer_up()
  expect tab.count(css("#feeders")) == 0
}

test "the report outlasts another tab's selling the plane that's being dragged" {
  var elsewhere = Game(1)
  expect elsewhere.replan(elsewhere.plan.without_plane(:ada))
  tab = open_game(Game(1))
  tab.click("Routes")
  hold_and_move(tab, early_flight, 40.0)
  tab.store(:local, "game", json.encode(elsewhere))
  expect text_of(tab, ".report .link, .verdict") == "HAL–BRI | Drain"
}

// No column has to be scrolled to, and nothing is wider than its cell.
fn is_report_whole(tab: BrowserTab) -> Bool {
  not tab.overflows_horizontally(css("html, .panel, .report, .report :is(th, td), .report th *"))
}

test "the report's last column is whole on a phone, in the overview and for one route" {
  tab = open_tab("/")
  tab.resize(360, 740)
  tab.click("Routes")
  expect is_report_whole(tab)
  tab.click("HAL–ALD")
  expect is_report_whole(tab)
}

test "on a phone with no mouse, all three roles and what each loser adds can be read" {
  tab = open_on_phone(four_spokes_game())
  tab.tap("Routes")
  expect text_of(tab, ".verdict, .adds")
    == "Earner | Earner | Feeder | adds $227 | Drain | adds −$406"
  expect is_report_whole(tab)
  tab.tap("HAL–DUN")
  expect tab.count(css(".adds")) == 1 and is_report_whole(tab)
}

// Eight of the dearest planes shuttle on one route all day, which makes the longest figures.
fn most_wasteful_airline() -> Airline {
  var built = Airline()
  for name in Name.all {
    var shuttle = Plane(name, :albatross, :halfway)
    while trips.loose(shuttle, :halfway, :dunmarrow) is some(trip) { shuttle = trip.plane }

    built = built.with_plane(shuttle)
  }

  built
}

test "each of the report's columns is whole at any width, with the longest figures and in any order" {
  set_time_limit(3m)
  var saved = rich_game(bank: 9_000_000)
  for _ in 0..19 { saved.fly() }
  expect saved.replan(if each(true, false) { most_wasteful_airline() } else { largest_airline() })

  // A touch screen has larger controls.
  tab = open_game(saved, has_touch: each(true, false))
  tab.click("Routes")
  for page in ["HAL–DUN", "All routes"] {
    // The desk is at its narrowest beside the map at 1,000 pixels.
    for width in [1000, 360] {
      tab.resize(width, 740)
      expect is_report_whole(tab)
    }

    // No sum is parted from its minus sign, onto a second line.
    expect tab.bounding_boxes(css(".adds span")).all(box => box.height < 20.0)
    for column in ["Full", "On paper", "Feeds", "Role"] {
      tab.click(column)
      expect is_report_whole(tab)
    }

    tab.click(page)
  }
}

test "every flight of the busiest route can be read on a phone" {
  set_time_limit(2m)
  var saved = rich_game(bank: 9_000_000)
  expect saved.replan(most_wasteful_airline())
  tab = open_game(saved)
  tab.resize(360, 740)
  tab.click("Routes")
  tab.click("HAL–DUN")

  // The table only draws the rows in view, and a sum that wraps makes its row taller than others.
  tab.focus(css(".report tr[aria-rowindex='2'] .link"))
  for _ in 1..saved.plan.flights().size {
    tab.press("tab")
    expect tab.count(css(".report tr:focus-within:has(.loss):not(:has(.adds))")) == 0
  }

  last = tab.bounding_box(css(".report tr[aria-rowindex='97']:focus-within"))
  expect 0.0 < last.y < 740.0 and is_report_whole(tab)
}
