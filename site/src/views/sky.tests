import test_tabs { BoundingBox, BrowserTab, TestColor, css, open_tab, wait }
import ../map/geometry { Curve, Point, place }
import ../player { early_flight, hold_and_move, open_game, sky_at, text_of }
import ../rules/game { Game, game_owning }
import ../rules/notation { airline_of, flying }
import ../rules/samples { four_spokes }

with test_tabs

const amber = TestColor { r: 255, g: 200, b: 87, a: 255 }
const green = TestColor { r: 111, g: 227, b: 176, a: 255 }
const red = TestColor { r: 255, g: 133, b: 133, a: 255 }
const white = TestColor { r: 255, g: 255, b: 255, a: 255 }

fn spoke(city: City, share: F64) -> Point { Curve(:halfway, city).at(share) }

test "a route is drawn in the color of its verdict" {
  tab = open_tab("/")
  expect sky_at(tab, spoke(:brinsea, 0.25)) == amber
  expect sky_at(tab, spoke(:corvane, 0.25)).a == 0
  tab.click(early_flight)
  tab.click("Wait 40 min for BRI")
  expect sky_at(tab, spoke(:brinsea, 0.25)) == green

  // The two planes now leave together, so Bea is halfway when Ada is.
  expect sky_at(tab, spoke(:brinsea, 0.5)) == white
}

test "a route that the airline would do better without is red, whatever it feeds" {
  var saved = Game(1)
  expect saved.replan(four_spokes())
  tab = open_game(saved)
  tab.click("Routes")
  expect [City.brinsea, :corvane, :dunmarrow].map(city => sky_at(tab, spoke(city, 0.25)))
    == [green, amber, red]
}

test "the routes' colors catch up when a dragged flight is dropped" {
  tab = open_tab("/")
  hold_and_move(tab, early_flight, 40.0)
  expect sky_at(tab, spoke(:brinsea, 0.25)) == amber
  tab.pointer_up()
  expect sky_at(tab, spoke(:brinsea, 0.25)) == green
}

test "the routes' colors are yesterday's beside its report, and the forecast's beside a city" {
  var saved = Game(1)
  saved.fly()
  expect saved.replan(saved.plan.without_plane(:ada))
  tab = open_game(saved)
  tab.click("Routes")
  tab.click("Yesterday")
  expect text_of(tab, ".report tr:has(.is-earner) .link") == "HAL–BRI"
  expect sky_at(tab, spoke(:brinsea, 0.25)) == green
  tab.click("City")
  expect sky_at(tab, spoke(:brinsea, 0.25)) == red
}

test "picking a journey dims the routes that it doesn't use" {
  tab = open_tab("/")
  tab.click("Add a trip for Ada")
  expect sky_at(tab, spoke(:corvane, 0.25)).a == 255
  tab.click("Journeys")
  expect sky_at(tab, spoke(:corvane, 0.25)).a < 100
  expect sky_at(tab, spoke(:brinsea, 0.25)).a == 255
}

test "people wait at the hub between their flights, in the color of where they're going" {
  first_seat = place(:halfway) + Point { x: 14.8 }
  tab = open_game(Game(1))
  tab.click("Fly the day")
  wait(1s)
  expect sky_at(tab, first_seat).a == 0
  wait(3200ms)
  expect "09:50" < text_of(tab, ".clock") < "10:25"
  expect sky_at(tab, first_seat) == TestColor { r: 104, g: 208, b: 243, a: 255 }
}

fn names_in(tab: BrowserTab) -> List<Area> {
  map = as_rect(tab.bounding_box(css(".places")))
  tab.bounding_boxes(css(".place span")).map(box => on_map(as_rect(box), map))
}

fn as_rect(box: BoundingBox) -> Rect {
  Rect { x: box.x, y: box.y, width: box.width, height: box.height }
}

// Whether the top canvas has anything along the middle of an area.
fn is_painted(tab: BrowserTab, area: Area) -> Bool {
  [-0.6, -0.3, 0.0, 0.3, 0.6].any(
    share => sky_at(tab, area.center + Point { x: area.reach.x * share }).a > 0
  )
}

test "takings that would rise through Halfway's name are written further out" {
  plan = airline_of(["FEN 06:00, HAL 20:00"])
  tab = open_game(game_owning(plan))
  tab.click("Fly the day")
  wait(1600ms)
  expect "06:55" < text_of(tab, ".clock") < "07:20"
  names = names_in(tab)
  spot = traffic.takings_spot(plan.flights()[0], "+$999", names)
  expect is_painted(tab, drawing.area_of("+$999", spot - Point { y: 4.0 }))
  expect not is_painted(tab, names[Int(City.halfway)])
}

test "no flight's takings cover any city's name, on a map of any size" {
  tab = open_game(game_owning(samples.largest_airline()))
  for (width, height) in [
    (320, 640), (360, 740), (768, 1024), (1000, 600), (1366, 768), (1920, 1080),
  ] {
    tab.resize(width, height)
    names = names_in(tab)
    for from in City.all {
      for to in City.all.filter(city => city != from) {
        flight = flying("{from.code} 06:00, {to.code} 14:00").flight(0)
        expect traffic.is_clear("+$28,888", traffic.takings_spot(flight, "+$28,888", names), names)
      }
    }
  }
}

test "the strip that adds up a day's takings covers no city's name" {
  tab = open_game(game_owning(samples.largest_airline()))
  tab.click("Fly the day")
  for (width, height) in [(360, 740), (1000, 600), (1366, 768)] {
    tab.resize(width, height)
    strip = tab.bounding_box(css(".strip"))
    expect tab.bounding_boxes(css(".place span")).all(name => not name.overlaps(strip))
  }
}
