import test_tabs { css, open_tab }

with test_tabs

test "the map has twelve cities, of which a new airline serves three" {
  tab = open_tab("/")
  expect tab.count(css(".place")) == 12
  expect tab.texts(css(".place.served")) == ["Halfway", "Aldermouth", "Brinsea"]
  expect tab.name_of(css("#sky")) == "The islands, with 2 routes"
}
