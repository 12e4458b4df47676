import test_tabs
import ../player { early_flight, open_game, text_of }
import ../rules/game { Game }

with test_tabs

test "the first goal follows the forecast, and is paid once the day is flown" {
  tab = open_game(Game(1))
  expect text_of(tab, ".goal h2, .progress") == "Make two planes meet | Forecast: 1 of 2"
  tab.click(early_flight)
  tab.click("Wait 40 min for BRI")
  expect text_of(tab, ".progress, .news") == "On course. Fly the day!"
  tab.click("Fly the day")
  tab.click("Skip")
  expect tab.is_visible("Goal met! The council pays you $10,000.")
  expect text_of(tab, ".goal h2, .progress") == "Sell 12 different journeys | Forecast: 6 of 12"
  expect text_of(tab, ".news").ends_with("festival doubles its travelers on days 4 and 5.")
}
