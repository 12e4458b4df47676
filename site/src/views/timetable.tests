import test_tabs { css, open_tab }
import ../player { early_flight, hold_and_move, text_of }

with test_tabs

test "making the planes meet turns a near miss into a connection, and takes a second gate" {
  tab = open_tab("/")

  // Bea lands at minute 630 in the lower lane, and Ada has left the upper one at 620.
  expect tab.attribute(css("path.miss"), "d") == "M 630 15 C 660 15 590 5 620 5"
  expect tab.attribute(css("path.transfer"), "d") == "M 590 5 C 625 5 625 15 660 15"
  expect text_of(tab, ".gates p") == "1 HAL gate $200 a day 84% empty"

  hold_and_move(tab, early_flight, 40.0)
  expect (tab.count(css("path.miss")), tab.count(css("path.transfer"))) == (0, 2)
  expect text_of(tab, ".gates p") == "2 HAL gates $1,200 a day 90% empty"
  expect (tab.count(css(".gate")), tab.count(css(".gate i"))) == (2, 6)
}
