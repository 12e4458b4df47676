import test_tabs { css, open_tab }
import ../player { text_of }

with test_tabs

test "the books add up to the forecast" {
  tab = open_tab("/")
  tab.click("Books")

  // The fares are 52 of $104, 52 of $105 and 16 of $153. Three flights leave in the rush hour.
  expect tab.texts(css("#accounts div")) == [
    "Fares from 120 travelers +$13,316",
    "Fuel and crews −$11,200",
    "8 places in the timetable −$3,550",
    "Gates −$600",
    "Profit −$2,034",
  ]
  expect text_of(tab, "#worth") == "Worth $144,000: Puddle Jumper"
  expect text_of(tab, "#next-rank").ends_with("Island Hopper, takes $300,000.")
}
