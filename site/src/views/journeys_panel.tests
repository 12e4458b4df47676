import test_tabs { css, open_tab }
import ../player { text_of }

with test_tabs

test "the chart shows which journeys sell, and how a fare divides among its legs" {
  tab = open_tab("/")
  tab.click("Journeys")
  expect tab.count(css(".square")) == 132
  expect text_of(tab, ".square.sold.nonstop") == "24 | 23 | 28 | 29"
  expect text_of(tab, ".square.sold:not(.nonstop)") == "16"
  expect text_of(tab, "#itineraries li")
    == "08:40–12:10 for $153 3h 30m via HAL · legs get $75 + $78 16 sold"
}

test "the arrow keys step over the diagonal, to a journey that can't be made" {
  tab = open_tab("/")
  tab.click("Journeys")
  tab.press_in("Aldermouth to Brinsea: 16", "down")
  tab.press("left")
  expect tab.is_focused("Corvane to Aldermouth: 0")
  expect text_of(tab, "#outcomes")
    == "Of 34 travelers, 0 fly, 0 find no seat and 34 prefer the boat. No flights of yours connect these cities."
}
