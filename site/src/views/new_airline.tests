import test_tabs
import ../player { open_game, text_of }
import ../rules/game { rich_game }

with test_tabs

test "starting again asks first, and stops a day that's being flown" {
  tab = open_game(rich_game())
  tab.click("New airline")
  tab.click("Cancel")
  expect text_of(tab, "#cash") == "$1,000,000"
  tab.click("Fly the day")
  tab.click("New airline")
  tab.click("Start again")
  expect text_of(tab, "#day, #cash") == "1 of 21 | $30,000" and tab.is_enabled("Fly the day")
}
