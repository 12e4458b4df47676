import test_tabs { css, open_tab }
import ../player { early_flight, open_game, rich_game, saved_plan, text_of, wave_game }
import ../rules/samples { flying, one_wave, wave }

with test_tabs

test "a plane that's too dear is refused, with its price" {
  tab = open_tab("/")
  tab.click("Fleet")
  tab.click("Buy the Pipit")
  expect tab.is_visible("That costs $60,000, and you have $30,000.")
  expect text_of(tab, "#fleet b") == "Ada | Bea" and tab.is_disabled("Undo")
}

test "a new plane gets a lane, and can be given a trip" {
  tab = open_game(rich_game())
  tab.click("Fleet")
  tab.click("Buy the Curlew")
  expect text_of(tab, "#cash") == "$870,000"
  expect text_of(tab, ".idle") == "Pick a city on the map to give Cleo a trip."
  tab.click("Kestrelle")
  tab.click("Add a trip for Cleo")
  expect tab.is_visible("Cleo, Halfway to Kestrelle, 06:00")
}

test "a plane can be swapped or sold, but not the last one" {
  tab = open_game(rich_game())
  tab.click("Fleet")
  tab.click("Trade Ada")
  tab.click("Swap for the Curlew (−$85,000)")
  tab.click("Trade Bea")
  tab.click("Sell, with its slots (+$57,000)")
  expect text_of(tab, "#cash") == "$972,000"
  expect text_of(tab, "#fleet li") == "Ada Curlew 4 flights · sleeps at Halfway Trade"
  tab.click("Trade Ada")
  expect text_of(tab, "[role=menuitem]")
    == "Swap for the Pipit (+$85,000) | Swap for the Albatross (−$130,000)"
}

test "a swapped plane keeps its waves, and can't be swapped for one that's too slow for them" {
  tight = flying("HAL 08:00 [08:00], ALD 09:30 [11:00]", name: :bea, model: :curlew)
  plan = one_wave().with_wave(wave("08:00")) else panic("there's room")
  tab = open_game(wave_game(plan.with_plane(tight)))
  tab.click("Fleet")
  tab.click("Trade Ada")
  tab.click("Swap for the Curlew (−$85,000)")
  expect saved_plan(tab)[0] == "HAL 07:00, ALD 09:30 [11:00], HAL 11:00 [11:00], ALD 12:40"
  tab.click("Trade Bea")
  expect tab.is_disabled("The Pipit is too slow for this day")
}

test "the hangar holds eight" {
  tab = open_game(rich_game())
  tab.click("Fleet")
  for _ in 0..6 { tab.press_in("Buy the Pipit", "enter") }
  expect tab.count(css(".lane")) == 8 and tab.count(css("#models button")) == 0
}

test "a plane whose flights are all canceled stays where it landed, at no cost" {
  tab = open_tab("/")
  tab.click(early_flight)
  tab.click("Cancel round trip")
  tab.click("Ada, Halfway to Aldermouth, 07:00")
  tab.click("More changes")
  tab.click("Move Ada’s first flight to the end of the day")
  tab.click("Ada, Aldermouth to Halfway, 08:40")
  tab.click("Cancel round trip")
  tab.click("Fleet")

  // Her four slots sell for $3,000 each.
  expect text_of(tab, "#cash") == "$42,000"
  expect text_of(tab, "#fleet li:first-child") == "Ada Pipit 0 flights · sleeps at Halfway Trade"
}
