import test_tabs { css, open_tab }
import ../player { early_flight, hold_and_move, open_game, text_of }
import ../rules/aircraft { Model, Name }
import ../rules/airline { Airline }
import ../rules/game { game_owning }
import ../rules/notation { airline_of, flying }

with test_tabs

test "making the planes meet turns a near miss into a connection, and takes a second gate" {
  tab = open_tab("/")

  // Bea lands at minute 630 in the lower lane, and Ada has left the upper one at 620.
  expect tab.attribute(css("path.miss"), "d") == "M 630 15 C 660 15 590 5 620 5"
  expect tab.attribute(css("path.transfer"), "d") == "M 590 5 C 625 5 625 15 660 15"
  expect text_of(tab, ".gates p") == "1 HAL gate $200 a day 84% empty"

  hold_and_move(tab, early_flight, 40.0)
  expect (tab.count(css("path.miss")), tab.count(css("path.transfer"))) == (0, 2)
  expect text_of(tab, ".gates p") == "2 HAL gates $1,200 a day 90% empty"
  expect (tab.count(css(".gate")), tab.count(css(".gate i"))) == (2, 6)
}

test "a flight can wait for the one that it just misses" {
  tab = open_tab("/")
  tab.click(early_flight)
  expect text_of(tab, ".summary b") == "Halfway → Aldermouth, 10:20–11:30"

  // Twenty fares of $104, less 70 minutes at $20 and a place at $350.
  expect text_of(tab, ".summary small") == "20 of 36 seats · +$330 on paper · feeds $0"
  tab.click("Five minutes later")
  tab.click("Wait 35 min for BRI")
  expect text_of(tab, ".summary b") == "Halfway → Aldermouth, 11:00–12:10"
  tab.click("Five minutes earlier")
  expect tab.is_visible("Wait 5 min for BRI")
}

test "canceling a round trip sells its two slots" {
  tab = open_tab("/")
  tab.click(early_flight)
  tab.click("Cancel round trip")
  expect tab.count(css(".flight")) == 6 and tab.count(css(".summary")) == 0
  expect text_of(tab, "#cash") == "$36,000"
}

test "sleeping somewhere new costs the empty flight there" {
  tab = open_tab("/")
  tab.click(early_flight)
  tab.click("More changes")
  tab.click("Move Ada’s first flight to the end of the day")
  expect tab.is_visible("Ada, Halfway to Aldermouth, 13:40")
  expect text_of(tab, "#cash") == "$28,600"
}

test "a flight is drawn between the right hours, with a bar for how full it is" {
  tab = open_tab("/")
  (hour_box, track) =
    (tab.bounding_box(css(".hours div", text: "10")), tab.bounding_boxes(css(".track"))[0])
  block = tab.bounding_box(early_flight)

  // The threads rely on the track running from 05:30 to 23:30.
  expect hour_box.x.is_near(track.x + track.width / 4.0, 0.5)
  expect block.x.is_near(hour_box.x + hour_box.width / 3.0, 0.5)
  expect block.width.is_near(hour_box.width * 70.0 / 60.0, 0.5)
  expect (tab.attribute(early_flight, "style") else "").contains("--load: 55%")
}

test "a flight's label has both its ends" {
  tab = open_game(game_owning(airline_of(["HAL 07:00, ALD 09:00, BRI 17:00"])))
  expect tab.texts(css(".flight")).map(label => label.replace(" ", ""))
    == ["HAL→ALD", "ALD→BRI", "BRI→HAL"]
}

test "a label is whole on the shortest flights of each model, in the lowest lanes of a phone" {
  var plan = Airline()
  for at, name in Name.all {
    day = "HAL 06:00, FEN 08:00, DUN 10:00, HAL 12:00, ESK 14:00, COR 16:00, IVO 18:00, GUL 20:00"
    plan = plan.with_plane(flying(day, name: name, model: Model.all[at % 3]))
  }

  tab = open_game(game_owning(plan))
  tab.resize(360, 640)
  blocks = tab.bounding_boxes(css(".flight"))
  for at, word in tab.bounding_boxes(css(".flight span")) {
    block = blocks[at / 2]
    expect block.x <= word.x and word.x + word.width <= block.x + block.width
    expect block.y <= word.y and word.y + word.height <= block.y + block.height
  }
}
