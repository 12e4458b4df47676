import test_tabs { css, open_tab }
import ../player { text_of }

with test_tabs

test "a trip costs what its button says, and adds what it promised to the forecast" {
  tab = open_tab("/")
  tab.click("Corvane")
  expect text_of(tab, "#forecast, #journeys") == "−$2,034 a day | 5 of 132"
  expect text_of(tab, "#trips li:first-child")
    == "Ada 13:40–16:30 +$3,420 a day · 4 more journeys Add for $7,200"
  tab.click("Add a trip for Ada")
  expect text_of(tab, "#cash, #forecast, #journeys") == "$22,800 | +$1,386 a day | 9 of 132"
  expect text_of(tab, ".summary b") == "Halfway → Corvane, 13:40–14:50"
  expect text_of(tab, "#city-facts") == "800,000 people · slots cost $3,200 · 1 gate for $200 a day"
  expect tab.texts(css("#destinations li"))[..2] == ["Aldermouth 0 of 34", "Halfway 26 of 32"]
}

test "no trip is offered from a city where no plane lands" {
  tab = open_tab("/")
  tab.click("Corvane")
  tab.type("Add a round trip from", "lorrimer")
  expect text_of(tab, "#no-trips")
    == "None of your planes lands at Lorrimer, so none can leave from there."
  tab.type("Add a round trip from", "brinsea")
  expect text_of(tab, "#trips b") == "Bea"
}

test "a trip is no longer offered once the planes’ days are full" {
  tab = open_tab("/")
  tab.click("Ivory Sound")
  for plane in ["Ada", "Ada", "Bea", "Bea"] { tab.click("Add a trip for {plane}") }
  expect tab.has_text(css("#no-trips"), "No plane that calls at Halfway has time")
}
