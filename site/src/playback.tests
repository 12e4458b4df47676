import json
import test_tabs { css, open_tab, wait }
import ./map/contrails
import ./map/geometry { Curve }
import ./player { early_flight, hold_and_move, open_game, sky_at, text_of, weather_at }
import ./rules/day
import ./rules/game { Game, rich_game, typical_crowd }
import ./rules/notation { airline_of }
import ./rules/samples { largest_airline }
import ./rules/scheduling

with test_tabs

test "a day plays to its end, and then its profit is in the bank" {
  var expected = Game(1)
  flown = expected.fly()
  tab = open_game(Game(1))
  tab.click("Fly the day")
  expect text_of(tab, "#takings") == "$0 in fares"
  wait(9s)
  expect text_of(tab, "#takings") == "{dollars(flown.fares())} in fares"
  expect text_of(tab, "#day, #cash") == "1 of 21 | $30,000"
  wait(4s)
  expect text_of(tab, "#day, #cash") == "2 of 21 | {dollars(30_000 + flown.profit())}"
  expect text_of(tab, "#last-day")
    == "Day 1: {dollars(flown.profit())} {flown.travelers()} flew, and {flown.changers()} made a connection"
}

test "a flight leaves a contrail, which is still there the next morning" {
  tab = open_game(Game(1))
  drifted = contrails.cut_at(Game(1).plan.flights()[0], 0.5, next_dawn).middle
  expect weather_at(tab, drifted).a == 0
  tab.click("Fly the day")
  tab.click("Skip")
  expect weather_at(tab, drifted).a > 10 and weather_at(tab, drifted).r > 240
}

test "the clock can be paused and hurried" {
  tab = open_game(Game(1))
  tab.click("Fly the day")
  wait(1s)
  tab.click("Pause")
  paused_at = text_of(tab, ".clock")
  wait(20s)
  expect text_of(tab, ".clock") == paused_at and paused_at > "06:00"
  tab.click("Pause")
  tab.click("Faster")
  wait(5s)
  expect text_of(tab, "#day") == "2 of 21"
}

test "a double click flies one day, and a reload neither loses nor repeats it" {
  tab = open_game(Game(1))
  tab.double_click("Fly the day")
  tab.reload()
  expect text_of(tab, "#day") == "2 of 21"
}

test "two tabs that both fly are each paid for a day of their own" {
  var expected = Game(1)
  for _ in 0..2 { expected.fly() }
  (first, second) = (open_game(Game(1)), open_tab("/"))
  first.click("Fly the day")
  second.click("Fly the day")
  second.click("Skip")
  for tab in [first, second] {
    expect text_of(tab, "#day, #cash") == "3 of 21 | {dollars(expected.bank)}"
  }
}

test "a tab that hasn't yet heard of another's flight doesn't fly a day that it never showed" {
  var elsewhere = Game(1)
  elsewhere.fly()
  tab = open_game(Game(1))
  tab.store(:local, "game", json.encode(elsewhere), is_heard: false)
  tab.click("Fly the day")
  expect tab.is_visible("The airline has just changed in another tab, so try that again.")
  expect tab.count(css(".clock")) == 0
  tab.reload()
  expect text_of(tab, "#day") == "2 of 21"
}

test "the plan can't change in the air, and a flown day can't be undone" {
  tab = open_game(Game(1))
  tab.press_in("Bea, Brinsea to Halfway, 12:40", "right")
  hold_and_move(tab, early_flight, 120.0)
  tab.press("f")
  tab.pointer_up()
  tab.press_in(early_flight, "right")
  expect tab.is_visible("The plan can’t change while the planes are flying it.")
  tab.click("Skip")
  expect tab.is_visible(early_flight) and tab.is_disabled("Undo")
}

test "a day starts early when a plane has to fly to its first stop" {
  var saved = Game(1)
  expect saved.replan(
    saved.plan.with_plane(scheduling.first_flight_last(saved.plan.planes[0]) else panic("it fits"))
  )
  tab = open_game(saved)
  tab.click("Fly the day")
  expect text_of(tab, ".clock") == "04:20"
  wait(600ms)
  expect text_of(tab, ".clock") == "04:59"
  expect sky_at(tab, Curve(:halfway, :aldermouth).at(39.0 / 70.0)).a == 255
}

test "the largest airline can be retimed and flown at the season's busiest" {
  set_time_limit(2m)
  var saved = rich_game(bank: 9_000_000)
  expect saved.replan(largest_airline())
  for _ in 0..19 { saved.fly() }
  tab = open_game(saved)
  expect tab.count(css(".flight")) == saved.plan.flights().size
  tab.focus(css(".lane:first-of-type .flight:first-child"))
  for _ in 0..10 { tab.press("right") }
  tab.click("Fly the day")
  wait(20s)
  expect text_of(tab, "#day") == "21 of 21"
}

test "people who stay in their seats made a connection, and aren't said to have changed planes" {
  var saved = Game(1)
  expect saved.replan(airline_of(["ALD 07:00, HAL 08:40, BRI 10:20, HAL 12:00"]))
  forecast = day.fly(saved.plan, typical_crowd(saved.outlook()))
  expect (forecast.travelers(), forecast.changers()) == (111, 33)
  tab = open_game(saved)
  tab.click("Fly the day")
  tab.click("Skip")
  expect text_of(tab, "#last-day > span") == "107 flew, and 32 made a connection"
}

test "the strip of a busy day fits a phone" {
  var saved = rich_game(bank: 9_000_000)
  expect saved.replan(largest_airline())
  for _ in 0..20 { saved.fly() }
  tab = open_game(saved)
  tab.resize(360, 740)
  strip = tab.bounding_box(css("#last-day"))
  expect strip.x + strip.width <= 360.0 and not tab.overflows_horizontally(css("#last-day"))
}
