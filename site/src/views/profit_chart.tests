import test_tabs { css, role, wait }
import ../player { open_game }
import ../rules/game { Game }
import ../rules/notation { airline_of }

with test_tabs

test "a loss hangs below the line and a profit stands on it, to the same scale" {
  var saved = Game(1)
  loss = saved.fly().profit()
  expect saved.replan(airline_of(["ALD 10:00, HAL 11:40", "BRI 10:00, HAL 11:40"]))
  gain = saved.fly().profit()
  tab = open_game(saved)
  tab.click("Books")
  (below, above) = (tab.bounding_box(css(".days .loss")), tab.bounding_box(css(".days .gain")))
  expect below.y.is_near(above.y + above.height, 0.5)
  expect (below.height / above.height).is_near(F64(-loss) / F64(gain), 0.01)
  expect tab.name_of(css(".days .gain")) == "Day 2: {signed(gain)}"
}

test "each day's profit can be read with the keys alone" {
  var saved = Game(1)
  for _ in 0..3 { saved.fly() }
  tab = open_game(saved)
  tab.click("Books")
  tab.focus("Today’s forecast")
  for (key, number) in [("tab", 3), ("left", 2), ("end", 3), ("right", 1), ("right", 2)] {
    tab.press(key)
    wait(1s)
    expect tab.texts(role(:tooltip)) == ["Day {number}: {signed(saved.log[number - 1].profit)}"]
  }

  // However long the season, the chart is one stop for the Tab key.
  tab.press("shift+tab")
  expect tab.is_focused("Today’s forecast")
}
