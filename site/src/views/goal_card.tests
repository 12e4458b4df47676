import test_tabs
import ../player { early_flight, open_game, text_of }
import ../rules/game { Game }
import ../rules/samples { airline_of }

with test_tabs

test "the first goal follows the forecast, and is paid once the day is flown" {
  tab = open_game(Game(1))
  expect text_of(tab, ".goal h2, .progress") == "Make two planes meet | Forecast: 1 of 2"
  tab.click(early_flight)
  tab.click("Wait 40 min for BRI")
  expect text_of(tab, ".progress, .news") == "On course. Fly the day!"
  tab.click("Fly the day")
  tab.click("Skip")
  expect tab.is_visible("Goal met! The council pays you $10,000.")
  expect text_of(tab, ".goal h2, .progress") == "Sell 12 different journeys | Forecast: 6 of 12"
  expect text_of(tab, ".news").ends_with("festival doubles its travelers on days 4 and 5.")
}

test "one plane that carries people through the hub both ways hasn't met another" {
  var saved = Game(1)
  expect saved.replan(airline_of(["ALD 07:00, HAL 08:40, BRI 10:20, HAL 12:00"]))
  tab = open_game(saved)
  expect text_of(tab, ".progress") == "Forecast: 0 of 2"
  tab.click("Fly the day")
  tab.click("Skip")
  expect text_of(tab, ".goal h2") == "Make two planes meet"
}
