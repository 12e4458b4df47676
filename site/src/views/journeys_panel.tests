import test_tabs { css, open_tab }
import ../player { open_game, text_of }
import ../rules/game { Game, rich_game }
import ../rules/generators { roving_airline }
import ../rules/notation { airline_of }
import ../rules/plane { Flight }

with test_tabs

test "the chart shows which journeys sell, and how a fare divides among its legs" {
  tab = open_tab("/")
  tab.click("Journeys")
  expect tab.count(css(".square")) == 132
  expect text_of(tab, ".square.sold.nonstop") == "24 | 23 | 28 | 29"
  expect text_of(tab, ".square.sold:not(.nonstop)") == "16"
  expect text_of(tab, "#itineraries li")
    == "08:40–12:10 for $153 3h 30m via HAL · legs get $75 + $78 16 sold"
}

test "the arrow keys step over the diagonal, to a journey that can't be made" {
  tab = open_tab("/")
  tab.click("Journeys")
  tab.press_in("Aldermouth to Brinsea: 16", "down")
  tab.press("left")
  expect tab.is_focused("Corvane to Aldermouth: 0")
  expect text_of(tab, "#outcomes")
    == "Of 34 travelers, 0 fly, 0 find no seat and 34 prefer the boat. No journey with at most two changes connects these cities."
}

test "a journey with two changes names both, and shows all three shares" {
  var saved = rich_game()
  expect saved.replan(airline_of(["KES 06:00, ALD 08:00, HAL 10:00, BRI 12:00"]))
  tab = open_game(saved)
  tab.click("Journeys")
  tab.click(css("#journey-{cities.pair(:kestrelle, :brinsea)}"))
  expect text_of(tab, "#itineraries li div")
    == "06:00–11:10 for $174 5h 10m via ALD and HAL · legs get $47 + $62 + $65"
}

test "the forecast's travelers double over the season" {
  var saved = Game(1)
  for _ in 0..20 { saved.fly() }
  tab = open_game(saved)
  tab.click("Journeys")

  // On the first day, about forty want to go from Aldermouth to Brinsea.
  expect text_of(tab, "#outcomes").words().list()[1].to_int() is some(68..=92)
}

test "cities that only four legs would connect are said to have no journey with two changes" {
  var saved = rich_game()
  expect saved.replan(airline_of(["ALD 07:00, HAL 08:40, BRI 10:20, COR 11:55, GUL 13:40"]))
  tab = open_game(saved)
  tab.click("Journeys")
  tab.click("Aldermouth to Gullhaven: 0")
  expect tab.count(css("#itineraries li")) == 0
  expect text_of(tab, "#outcomes")
    .ends_with(" prefer the boat. No journey with at most two changes connects these cities.")
}

// Whether someone who's in a city at this minute could get to another in so many legs.
fn can_reach(from: City, to: City, minute: Int, legs: Int, flights: [Flight]) -> Bool {
  from == to
    or legs > 0
      and flights.any(
        it => it.from == from
          and it.departs >= minute
          and can_reach(it.to, to, it.arrives + 30, legs - 1, flights)
      )
}

test "the note on two changes is shown just where three legs won't do, in an airline with no hub" {
  set_time_limit(2m)
  var saved = rich_game(bank: 9_000_000), needing_four = 0
  expect saved.replan(roving_airline(each(1, 2)))
  flights = saved.plan.flights()
  tab = open_game(saved)
  tab.click("Journeys")
  for from in City.all {
    for to in City.all {
      if from == to { continue }
      is_in_reach = can_reach(from, to, 0, 3, flights)
      if not is_in_reach and can_reach(from, to, 0, 4, flights) { needing_four += 1 }
      tab.click(css("#journey-{cities.pair(from, to)}"))
      expect text_of(tab, "#outcomes").cut_text("boat.").1
        == if is_in_reach {
          ""
        } else {
          " No journey with at most two changes connects these cities."
        }
    }
  }

  expect needing_four > 0
}
