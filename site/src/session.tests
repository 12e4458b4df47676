// What an edit does to a drag that's under way, and what Undo then takes back.
import test_tabs { css }
import ./player { early_flight, hold_and_move, open_game, press_until, saved_plan, text_of }
import ./rules/game { game_owning, rich_game }
import ./rules/notation { days_of, wave }

with test_tabs

test "buying a plane in the middle of a drag drops the drag, and is the only step to undo" {
  tab = open_game(rich_game(bank: 500_000))
  tab.click("Fleet")
  hold_and_move(tab, early_flight, 40.0)
  expect text_of(tab, "#forecast") == "+$124 a day"
  tab.press_in("Buy the Pipit", "enter")
  tab.pointer_up()
  expect tab.is_visible(early_flight)
  expect text_of(tab, "#cash, #forecast, #fleet b") == "$440,000 | −$2,034 a day | Ada | Bea | Cleo"
  tab.click("Undo")
  expect text_of(tab, "#fleet b") == "Ada | Bea" and tab.is_disabled("Undo")
}

test "changing a fare in the middle of a drag drops the drag" {
  tab = open_game(Game(1))
  for control in ["Routes", "HAL–ALD"] { tab.click(control) }
  hold_and_move(tab, early_flight, 40.0)
  tab.press_in("Raise the fare", "enter")
  tab.pointer_up()
  expect tab.is_visible(early_flight) and text_of(tab, "#fare small") == "110% of the standard"
}

test "an edit that's refused in the middle of a drag still drops the drag" {
  tab = open_game(Game(1))
  tab.click("Fleet")
  hold_and_move(tab, early_flight, 40.0)
  tab.press_in("Buy the Pipit", "enter")
  tab.pointer_up()
  expect tab.is_visible("That costs $60,000, and you have $30,000.")
  expect tab.is_visible(early_flight) and tab.is_disabled("Undo")
}

test "joining a wave in the middle of a drag shares one step of Undo with the drag" {
  tab = open_game(game_owning(Game(1).plan.with_wave(wave("12:00")) else panic("there's no other")))
  hold_and_move(tab, early_flight, 40.0)
  tab.press("w")
  press_until(tab, "down", "Join the 12:00 wave")
  tab.press("enter")
  tab.pointer_up()
  expect saved_plan(tab)[0] == "HAL 07:00, ALD 08:40, HAL 12:00 [12:00], ALD 13:40"
  tab.click("Undo")
  expect saved_plan(tab)[0] == "HAL 07:00, ALD 08:40, HAL 10:20, ALD 12:00"
  expect tab.is_disabled("Undo")
}
