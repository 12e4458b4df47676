import test_tabs { css, open_tab }
import ../money { signed }
import ../player { open_game, saved_plan, text_of }
import ../rules/game { game_owning }
import ../rules/notation { airline_of }
import ../rules/samples { first_forecast, four_waves }

with test_tabs

test "a trip costs what its button says, and adds what it promised to the forecast" {
  tab = open_tab("/")
  tab.click("Corvane")
  expect text_of(tab, "#forecast, #journeys") == "−$2,034 a day | 5 of 132"
  expect text_of(tab, "#trips li:first-child")
    == "Ada 13:40–16:30 +$3,420 a day · 4 more journeys Add for $7,200"
  tab.click("Add a trip for Ada")
  expect text_of(tab, "#cash, #forecast, #journeys") == "$22,800 | +$1,386 a day | 9 of 132"
  expect text_of(tab, ".summary b") == "Halfway → Corvane, 13:40–14:50"
  expect text_of(tab, "#city-facts") == "800,000 people · slots cost $3,200 · 1 gate for $200 a day"
  expect tab.texts(css("#destinations li"))[..2] == ["Aldermouth 0 of 34", "Halfway 26 of 32"]
}

test "no trip is offered from a city where no plane lands" {
  tab = open_tab("/")
  tab.click("Corvane")
  tab.type("Add a round trip from", "lorrimer")
  expect text_of(tab, "#no-trips")
    == "None of your planes lands at Lorrimer, so none can leave from there."
  tab.type("Add a round trip from", "brinsea")
  expect text_of(tab, "#trips b") == "Bea"
}

test "a trip is no longer offered once the planes’ days are full" {
  tab = open_tab("/")
  tab.click("Ivory Sound")
  for plane in ["Ada", "Ada", "Bea", "Bea"] { tab.click("Add a trip for {plane}") }
  expect tab.has_text(css("#no-trips"), "No plane that calls at Halfway has time")
}

test "trips in waves are listed among the loose ones, best first, with their prices" {
  tab = open_game(game_owning(four_waves()))
  expect tab.texts(css("#trips li")) == [
    "Ada 14:40–20:50 Waves 14:40 and 21:20 +$2,984 a day · 3 more journeys Add for $7,200",
    "Ada 11:20–14:10 Waves 11:20 and 14:40 +$2,168 a day · 3 more journeys Add for $7,200",
    "Bea 14:40–20:50 Waves 14:40 and 21:20 +$1,984 a day · 3 more journeys Add for $7,200",
    "Ada 08:00–10:50 Waves 08:00 and 11:20 +$1,690 a day · 3 more journeys Add for $7,200",
    "Ada 08:00–10:50 +$1,690 a day · 3 more journeys Add for $7,200",
    "Bea 11:20–14:10 Waves 11:20 and 14:40 +$1,168 a day · 3 more journeys Add for $7,200",
    "Bea 08:00–10:50 Waves 08:00 and 11:20 +$690 a day · 3 more journeys Add for $7,200",
    "Bea 21:20–07:30 Overnight, waves 21:20 and 08:00 −$1,760 a day · 2 more journeys Add for $8,600",
    "Bea 06:00–08:50 −$2,325 a day · 2 more journeys Add for $7,200",
  ]
}

test "both flights of a trip that's offered in waves join them, and it adds what it promised" {
  (offer, day, cost, change) = each(
    ("Waves 11:20 and 14:40", "HAL 11:20 [11:20], COR 13:00 [14:40]", 7200, 1168),
    ("Overnight, waves 21:20 and 08:00", "COR 06:20 [08:00], HAL 21:20 [21:20]", 8600, -1760),
  )

  saved = game_owning(four_waves())
  tab = open_game(saved)
  tab.click("Add a trip for Bea: {offer}")
  expect saved_plan(tab)[..2] == ["ALD 06:20 [08:00], HAL 21:20 [21:20]", day]
  expect text_of(tab, "#cash, #forecast")
    == "{dollars(saved.cash() - cost)} | {signed(first_forecast(four_waves()).profit() + change)} a day"
  expect text_of(tab, ".summary b").starts_with("Halfway → Corvane")
}

test "the offers follow a wave that's moved or removed" {
  tab = open_game(game_owning(four_waves()))
  tab.press_in("Wave at 14:40", "right")
  expect tab.is_visible("Add a trip for Ada: Waves 14:45 and 21:20")
  tab.click("Remove wave")
  expect tab.is_visible("Add a trip for Ada: Waves 11:20 and 21:20")
  expect tab.count(css("#trips li")) == 7
}

test "picking a city shows its name and its best offer, however many there are" {
  (width, height) = each((1366, 768), (360, 740))
  tab = open_game(game_owning(four_waves()))
  tab.resize(width, height)
  tab.click("Brinsea")
  (title, best) =
    (tab.bounding_box(css(".panel h2")), tab.bounding_box(css("#trips li:first-child")))
  expect title.y >= tab.bounding_box(css(".panel")).y and title.y >= 80.0
  expect best.y + best.height <= F64(height)
}

test "a flight that's pushed to another's old time from the same city is counted as moved" {
  tab = open_game(game_owning(airline_of(["HAL 12:40, ESK 14:05, DUN 16:05, ESK 18:05"])))
  tab.click("Brinsea")
  tab.type("Add a round trip from", "eskerby")
  expect text_of(tab, "#trips div > span, #trips small:last-child")
    == "Ada 13:55–17:35 | Moves 4 other flights"
}

test "a trip that moves every flight wherever it goes is offered at the start of the day" {
  day = "HAL 08:20, ALD 10:00, HAL 11:40, COR 13:20, HAL 15:00, FEN 16:25, HAL 17:50, ESK 19:15"
  tab = open_game(game_owning(airline_of([day])))
  tab.click("Aldermouth")
  expect text_of(tab, "#trips div > span, #trips small:last-child")
    == "Ada 06:00–08:50 | Moves 8 other flights"
  tab.click("Add a trip for Ada")
  expect saved_plan(tab)[0]
    == "HAL 06:00, ALD 07:40, HAL 09:20, ALD 11:00, HAL 12:40, COR 14:20, HAL 16:00, FEN 17:25, "
      + "HAL 18:50, ESK 20:15"
}
