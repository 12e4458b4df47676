import test_tabs { BrowserTab, css, open_tab }
import ../player { early_flight, open_game, saved_plan, text_of }
import ../rules/aircraft { Name }
import ../rules/cities { hub }
import ../rules/game { game_owning, rich_game }
import ../rules/notation { airline_of, flying, wave }
import ../rules/samples { one_wave }

with test_tabs

test "a plane that's too dear is refused, with its price" {
  tab = open_tab("/")
  tab.click("Fleet")
  tab.click("Buy the Pipit")
  expect tab.is_visible("That costs $60,000, and you have $30,000.")
  expect text_of(tab, "#fleet b") == "Ada | Bea" and tab.is_disabled("Undo")
}

test "a new plane gets a lane, and can be given a trip" {
  tab = open_game(rich_game())
  tab.click("Fleet")
  tab.click("Buy the Curlew")
  expect text_of(tab, "#cash") == "$870,000"
  expect text_of(tab, ".idle") == "Pick a city on the map to give Cleo a trip."
  tab.click("Kestrelle")
  tab.click("Add a trip for Cleo")
  expect tab.is_visible("Cleo, Halfway to Kestrelle, 06:00")
}

test "a plane can be swapped or sold, but not the last one" {
  tab = open_game(rich_game())
  tab.click("Fleet")
  tab.click("Trade Ada")
  tab.click("Swap for the Curlew (−$85,000)")
  tab.click("Trade Bea")
  tab.click("Sell, with its slots (+$57,000)")
  expect text_of(tab, "#cash") == "$972,000"
  expect text_of(tab, "#fleet li") == "Ada Curlew 4 flights · sleeps at Halfway Trade"
  tab.click("Trade Ada")
  expect text_of(tab, "[role=menuitem]")
    == "Swap for the Pipit (+$85,000) | Swap for the Albatross (−$130,000)"
}

test "a swapped plane keeps its waves, and can't be swapped for one that's too slow for them" {
  tight = flying("HAL 08:00 [08:00], ALD 09:30 [11:00]", name: :bea, model: :curlew)
  plan = one_wave().with_wave(wave("08:00")) else panic("there's room")
  tab = open_game(game_owning(plan.with_plane(tight)))
  tab.click("Fleet")
  tab.click("Trade Ada")
  tab.click("Swap for the Curlew (−$85,000)")
  expect saved_plan(tab)[0] == "HAL 07:00, ALD 09:30 [11:00], HAL 11:00 [11:00], ALD 12:40"
  tab.click("Trade Bea")
  expect tab.is_disabled("The Pipit is too slow for this day")
}

test "the hangar holds eight" {
  tab = open_game(rich_game())
  tab.click("Fleet")
  for _ in 0..6 { tab.press_in("Buy the Pipit", "enter") }
  expect tab.count(css(".lane")) == 8 and tab.count(css("#models button")) == 0
}

test "a plane whose flights are all canceled stays where it landed, at no cost" {
  tab = open_tab("/")
  tab.click(early_flight)
  tab.click("Cancel round trip")
  tab.click("Ada, Halfway to Aldermouth, 07:00")
  tab.click("More changes")
  tab.click("Move Ada’s first flight to the end of the day")
  tab.click("Ada, Aldermouth to Halfway, 08:40")
  tab.click("Cancel round trip")
  tab.click("Fleet")

  // Her four slots sell for $3,000 each.
  expect text_of(tab, "#cash") == "$42,000"
  expect text_of(tab, "#fleet li:first-child") == "Ada Pipit 0 flights · sleeps at Halfway Trade"
}

fn sell(tab: BrowserTab, name: Str) {
  tab.click("Trade {name}")
  tab.click(css("[role=menuitem]", showing: "Sell"))
}

// The prices of a Pipit, a Curlew and an Albatross.
fn prices(tab: BrowserTab) -> Text { text_of(tab, "#models button").replace("Buy for ", "") }

test "a plane that's just been sold comes back for the same money, though an earlier name is free" {
  fleet = rich_game().plan.without_plane(:ada).with_plane(Plane(:cleo, :curlew, :aldermouth))
  tab = open_game(game_owning(fleet, bank: 500_000))
  tab.click("Fleet")
  sell(tab, "Cleo")
  expect text_of(tab, "#cash") == "$597,500" and prices(tab) == "$60,000 | $97,500 | $260,000"
  tab.reload()
  tab.click("Fleet")
  expect text_of(tab, "#models li:nth-child(2) button") == "Buy for $97,500"
  tab.click("Buy the Curlew")
  expect text_of(tab, "#cash, #fleet li:last-child")
    == "$500,000 | Cleo Curlew 0 flights · sleeps at Aldermouth Trade"
  expect prices(tab) == "$60,000 | $130,000 | $260,000"
  tab.click("Buy the Curlew")
  expect text_of(tab, "#cash, #fleet span") == "$370,000 | Ada Curlew | Bea Pipit | Cleo Curlew"
}

test "a new plane leaves a sold one's name free, so that she can still come back" {
  tab = open_game(rich_game(bank: 500_000))
  tab.click("Fleet")
  sell(tab, "Ada")
  expect text_of(tab, "#cash") == "$557,000" and prices(tab) == "$45,000 | $130,000 | $260,000"
  tab.click("Buy the Curlew")
  expect text_of(tab, "#fleet span") == "Bea Pipit | Cleo Curlew"
  expect prices(tab) == "$45,000 | $130,000 | $260,000"
  tab.click("Buy the Pipit")
  expect text_of(tab, "#cash, #fleet li:first-child")
    == "$382,000 | Ada Pipit 0 flights · sleeps at Halfway Trade"
}

test "once the day is flown, a sold plane is gone, and a new one can have her name" {
  tab = open_game(rich_game(bank: 500_000))
  tab.click("Fleet")
  sell(tab, "Ada")
  for control in ["Fly the day", "Skip", "Fleet"] { tab.click(control) }
  expect prices(tab) == "$60,000 | $130,000 | $260,000"
  tab.click("Buy the Pipit")
  expect text_of(tab, "#fleet span") == "Ada Pipit | Bea Pipit"
}

test "the first of two sold planes comes back first, and a new one takes the only name that's left" {
  var fleet = airline_of([])
  for name in Name.all { fleet = fleet.with_plane(Plane(name, :pipit, hub)) }
  tab = open_game(game_owning(fleet, bank: 500_000))
  tab.click("Fleet")
  for name in ["Dot", "Bea"] { sell(tab, name) }
  tab.click("Buy the Pipit")
  expect text_of(tab, "#cash") == "$545,000"
  expect tab.texts(css("#fleet b"))[..4] == ["Ada", "Bea", "Cleo", "Edie"]
  tab.click("Buy the Curlew")
  expect text_of(tab, "#cash, #fleet li:nth-child(4) span") == "$415,000 | Dot Curlew"
}

test "a plane that's swapped and then sold comes back as the model that she began the day as" {
  tab = open_game(rich_game(bank: 500_000))
  for control in ["Fleet", "Trade Ada", "Swap for the Curlew (−$85,000)"] { tab.click(control) }
  expect text_of(tab, "#cash") == "$415,000"
  sell(tab, "Ada")
  expect text_of(tab, "#cash") == "$557,000" and prices(tab) == "$45,000 | $130,000 | $260,000"
  tab.click("Buy the Pipit")
  expect text_of(tab, "#cash, #fleet li:first-child")
    == "$512,000 | Ada Pipit 0 flights · sleeps at Halfway Trade"
  for _ in 0..3 { tab.click("Undo") }
  expect text_of(tab, "#cash, #fleet li:first-child")
    == "$500,000 | Ada Pipit 4 flights · sleeps at Halfway Trade"
}

test "an airline in debt can buy back what it has just sold, and no more" {
  tab = open_game(rich_game(bank: -500))
  tab.click("Fleet")
  sell(tab, "Bea")
  expect text_of(tab, "#cash") == "$56,500"
  tab.click("Buy the Pipit")
  expect text_of(tab, "#cash") == "$11,500"
  tab.click("Brinsea")
  for _ in 0..2 {
    expect tab.texts("Add a trip for Bea") == ["Add for $6,000"]
    tab.click("Add a trip for Bea")
  }

  tab.click("Add a trip for Bea")
  expect tab.is_visible("That costs $8,000, and you have −$500.")
  expect saved_plan(tab)[1] == "HAL 06:00, BRI 07:40, HAL 09:20, BRI 11:00"
  expect text_of(tab, "#cash") == "−$500"
}
