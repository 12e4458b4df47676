import json
import test_tabs { open_tab }
import ../player { early_flight, feeder_game, hold_and_move, open_game, text_of }
import ../rules/game { Game }
import ../rules/notation { airline_of }
import ../rules/samples { false_feeder, true_feeder }

with test_tabs

test "the first goal follows the forecast, and is paid once the day is flown" {
  tab = open_game(Game(1))
  expect text_of(tab, ".goal h2, .progress") == "Make two planes meet | Forecast: 1 of 2"
  tab.click(early_flight)
  tab.click("Wait 40 min for BRI")
  expect text_of(tab, ".progress, .news") == "On course. Fly the day!"
  tab.click("Fly the day")
  tab.click("Skip")
  expect tab.is_visible("Goal met! The council pays you $10,000.")
  expect text_of(tab, ".goal h2, .progress") == "Sell 12 different journeys | Forecast: 6 of 12"
  expect text_of(tab, ".news").ends_with("festival doubles its travelers on days 4 and 5.")
}

test "one plane that carries people through the hub both ways hasn't met another" {
  var saved = Game(1)
  expect saved.replan(airline_of(["ALD 07:00, HAL 08:40, BRI 10:20, HAL 12:00"]))
  tab = open_game(saved)
  expect text_of(tab, ".progress") == "Forecast: 0 of 2"
  tab.click("Fly the day")
  tab.click("Skip")
  expect text_of(tab, ".goal h2") == "Make two planes meet"
}

test "a flight that the day would do better without doesn't count as a feeder" {
  // The grant goes by the real travelers. With them it adds −$397 in one game, and $139 in another.
  (seed, next_goal) = each((u32(3), "Fly a feeder"), (u32(1), "Connect 120 travelers in a day"))
  tab = open_game(feeder_game(false_feeder(), seed: seed))
  expect text_of(tab, ".goal h2, .progress") == "Fly a feeder | Forecast: 0 of 1"
  tab.click("Fly the day")
  tab.click("Skip")
  expect text_of(tab, ".goal h2") == next_goal
}

test "a losing flight that pays its way counts as a feeder, even if its route doesn't" {
  tab = open_game(feeder_game(true_feeder()))
  expect text_of(tab, ".goal h2, .progress") == "Fly a feeder | On course. Fly the day!"
  tab.click("Fly the day")
  tab.click("Skip")
  expect tab.is_visible("Goal met! The council pays you $15,000.")
  expect text_of(tab, ".goal h2 + p")
    .starts_with("Add a wave above the timetable, and join flights")
}

test "the goal's feeders are counted again when a dragged flight is dropped, and not before" {
  tab = open_game(feeder_game(true_feeder()))
  hold_and_move(tab, "Ada, Fennick to Halfway, 08:25", 470.0)
  expect text_of(tab, ".progress") == "On course. Fly the day!"
  tab.pointer_up()
  expect text_of(tab, ".progress") == "Forecast: 0 of 1"
}

test "a grant for what was once called a feeder stays paid" {
  var saved = feeder_game(false_feeder(), seed: 3)
  saved.fly()
  expect saved.goal() == :feeder

  // The old rule put the goal in the last day of the log, which ends the save.
  paid = (json.encode(saved).strip_suffix(`}]}`) else panic("no log")) + `,"goal":"feeder"}]}`
  tab = open_game(json.decode<Game>(paid))
  expect text_of(tab, "#cash, .goal h2") == "{dollars(saved.bank)} | Connect 120 travelers in a day"
}

test "README.md's first day runs as it's shown there" {
  tab = open_tab("/")
  expect text_of(tab, "#forecast, #journeys") == "−$2,034 a day | 5 of 132"
  tab.click(early_flight)
  tab.click("Wait 40 min for BRI")
  expect text_of(tab, "#forecast, #journeys") == "+$124 a day | 6 of 132"
  expect text_of(tab, ".progress") == "On course. Fly the day!"
  tab.click("Fly the day")
  tab.click("Skip")
  expect text_of(tab, ".segmented [aria-pressed=true]") == "Yesterday" and tab.is_visible("HAL–ALD")
}
