import json
import test_tabs { css, open_tab }
import ./player { early_flight, hold_and_move, open_game, open_save, text_of }
import ./rules/game { Game, game_owning, rich_game }
import ./rules/notation { airline_of }
import ./rules/plane { Plane }
import ./rules/airline { Airline }
import ./rules/samples { one_wave }

with test_tabs

test "the map has twelve cities, of which a new airline serves three" {
  tab = open_tab("/")
  expect tab.count(css(".place")) == 12
  expect tab.texts(css(".place.served")) == ["Halfway", "Aldermouth", "Brinsea"]
  expect tab.name_of(css("#sky")) == "The islands, with 2 routes"
}

test "dragging a flight until the planes meet sells another journey, and is one step to undo" {
  tab = open_tab("/")
  expect text_of(tab, "#journeys") == "5 of 132"
  hold_and_move(tab, early_flight, 40.0)
  expect text_of(tab, "#journeys") == "6 of 132"
  tab.pointer_up()
  expect tab.is_visible("Ada, Halfway to Aldermouth, 11:00")
  expect tab.is_visible("Ada, Aldermouth to Halfway, 12:40")
  tab.click("Undo")
  expect tab.is_visible(early_flight) and tab.is_disabled("Undo")
  tab.click("Redo")
  expect text_of(tab, "#journeys") == "6 of 132"
}

test "Escape or an interrupted touch puts a dragged flight back" {
  tab = open_tab("/")
  hold_and_move(tab, early_flight, 120.0)
  tab.press("escape")
  tab.pointer_up()
  expect tab.is_visible(early_flight) and tab.is_disabled("Undo")

  tab.finger_down(early_flight, 10.0, 10.0)
  tab.finger_move(css(".lanes"), 600.0, 20.0)
  expect not tab.is_visible(early_flight)
  tab.cancel_touch()
  expect tab.is_visible(early_flight) and tab.is_disabled("Undo")
}

test "the arrow keys move a flight, and the plan outlasts a reload" {
  tab = open_tab("/")
  tab.press_in(early_flight, "shift+right")
  tab.press("left")
  tab.reload()
  expect tab.is_visible("Ada, Halfway to Aldermouth, 10:45")
}

test "Undo keeps 200 steps, and ends at a reload" {
  set_time_limit(2m)
  tab = open_game(
    game_owning(airline_of([], waves: ["06:00"]).with_plane(Plane(:ada, :pipit, :halfway)))
  )
  tab.focus("Wave at 06:00")
  for _ in 0..201 { tab.press("right") }
  for _ in 0..200 { tab.press("ctrl+z") }
  expect text_of(tab, ".wave") == "06:05" and tab.is_disabled("Undo")
  tab.click("Redo")
  expect tab.is_enabled("Undo")
  tab.reload()
  expect text_of(tab, ".wave") == "06:10" and tab.is_disabled("Undo")
}

test "a change in another tab ends a drag, and can't be undone from this one" {
  (first, second) = (open_tab("/"), open_tab("/"))
  first.press_in("Bea, Brinsea to Halfway, 12:40", "right")
  hold_and_move(first, early_flight, 120.0)
  second.press_in(early_flight, "right")
  first.pointer_up()
  expect first.is_visible("Ada, Halfway to Aldermouth, 10:25") and first.is_disabled("Undo")
  expect second.is_visible("Bea, Brinsea to Halfway, 12:45")
}

test "a tab that hasn't yet heard of another's new plane doesn't sell it by moving a flight" {
  var elsewhere = rich_game()
  expect elsewhere.replan(elsewhere.plan.with_plane(Plane(:cleo, :curlew, :halfway)))
  elsewhere.fly()
  tab = open_game(rich_game())
  tab.store(:local, "game", json.encode(elsewhere), is_heard: false)
  tab.press_in(early_flight, "right")
  expect text_of(tab, "#day, .lane b") == "2 of 21 | Ada | Bea | Cleo"
  expect tab.is_visible("The airline has just changed in another tab, so try that again.")
  expect tab.is_visible(early_flight) and tab.is_disabled("Undo")
  tab.press_in(early_flight, "right")
  expect tab.is_visible("Ada, Halfway to Aldermouth, 10:25")
}

test "however a tab that's behind tries to change the game, it saves nothing and says why" {
  set_time_limit(2m)
  var elsewhere = rich_game()
  elsewhere.fly()
  tab = open_game(rich_game())

  // This leaves something to undo, and something to redo.
  tab.focus("Bea, Brinsea to Halfway, 12:40")
  for key in ["right", "right", "ctrl+z"] { tab.press(key) }
  tab.store(:local, "game", json.encode(elsewhere), is_heard: false)
  match each("Fly the day", "Add a trip for Ada", "Undo", "Redo", "key", "drag") {
    "key" => tab.press("f")
    "drag" => {
      hold_and_move(tab, early_flight, 40.0)
      tab.pointer_up()
    }
    button => tab.click(button)
  }

  expect tab.stored(:local, "game") == json.encode(elsewhere)
  expect tab.is_visible("The airline has just changed in another tab, so try that again.")
  tab.click("Fly the day")
  expect text_of(tab, "#day, #takings") == "2 of 21 | $0 in fares"
}

test "a new player is shown which flight to move, and how to play" {
  tab = open_tab("/")
  expect tab.name_of(css(".beckoning")) == early_flight
  tab.click("How to play")
  expect tab.has_text(css("dialog"), "One costs $200, two $1,200, four $6,200 and eight $28,200.")
  expect tab.has_text(css("dialog"), "A feeder doesn’t, but the day would make no more without it")
  expect tab.has_text(css("dialog"), "They land 30 minutes before it or leave on it")
  expect tab.has_text(css("dialog"), "A flight’s ⋯ menu gives its round trip to another plane")
  tab.click("Got it")
  tab.click(early_flight)
  tab.click("Wait 40 min for BRI")
  expect tab.count(css(".beckoning")) == 0
}

test "every panel fits a phone" {
  tab = open_tab("/")
  tab.resize(360, 740)
  tab.click(early_flight)
  for topic in ["Routes", "Journeys", "Fleet", "Books", "City"] {
    tab.click(topic)
    expect not tab.overflows_horizontally(css("html, .panel"))
  }
}

test "whatever has a tooltip can take the focus, so that the keys can show it too" {
  var saved = Game(1)
  for _ in 0..21 { saved.fly() }
  tab = open_game(saved)
  out_of_reach = css("[data-tip]:not(button):not([tabindex]), [title]")
  expect tab.count(css("dialog [data-tip]")) > 0 and tab.count(out_of_reach) == 0
  tab.click("Keep flying")
  for control in [early_flight, "Routes", "HAL–ALD", "Journeys", "Fleet", "Books", "City", "Help"] {
    tab.click(control)
    expect tab.count(out_of_reach) == 0
  }
}

test "holding the key that flies a day doesn't burn through the season" {
  tab = open_game(Game(1))
  tab.key_down("f")
  for _ in 0..6 { tab.key_repeat("f") }
  tab.key_up("f")
  tab.reload()
  expect text_of(tab, "#day") == "2 of 21"
}

test "a save that can't be read starts a new airline, and says so" {
  tab = open_save("not a game")
  expect text_of(tab, "#day, #cash") == "1 of 21 | $30,000"
  expect tab.is_visible("Your saved airline couldn’t be read, so this is a new one.")
}

test "a save whose two planes are both Ada starts a new airline, and says so" {
  tab = open_save(json.encode(rich_game()).replace(`"bea"`, `"ada"`))
  expect text_of(tab, "#cash, .lane b") == "$30,000 | Ada | Bea"
  expect tab.is_visible("Your saved airline couldn’t be read, so this is a new one.")
}

test "a save with a flight that's off its wave's time starts a new airline, and says so" {
  (on_time, early) =
    (`"aldermouth","leaves":560,"wave":660`, `"aldermouth","leaves":555,"wave":660`)
  tab = open_save(json.encode(game_owning(one_wave())).replace(on_time, early))
  expect text_of(tab, "#cash, .wave") == "$30,000"
  expect tab.is_visible("Your saved airline couldn’t be read, so this is a new one.")
}

test "a save from before there were waves opens with none, and the same forecast" {
  plan = `{"planes":[{"name":"ada","model":"pipit","home":"halfway","stops":[`
    + `{"city":"halfway","leaves":420},{"city":"aldermouth","leaves":560},`
    + `{"city":"halfway","leaves":660},{"city":"aldermouth","leaves":760}]},`
    + `{"name":"bea","model":"pipit","home":"halfway","stops":[`
    + `{"city":"halfway","leaves":460},{"city":"brinsea","leaves":560},`
    + `{"city":"halfway","leaves":660},{"city":"brinsea","leaves":760}]}],"levels":[]}`
  tab = open_save("\{\"seed\":1,\"bank\":12345,\"owned\":{plan},\"plan\":{plan},\"log\":[]}")
  expect text_of(tab, "#cash, #forecast") == "$12,345 | +$882 a day"
  expect tab.count(css(".wave, .pinned")) == 0
}

test "the game goes on when the browser won't save it" {
  tab = open_tab("/")
  tab.set_storage_full(true)
  tab.click("Add a trip for Ada")
  tab.click("Add a trip for Bea")
  expect text_of(tab, "#cash") == "$15,600"
  tab.click("Fly the day")
  tab.click("Skip")
  expect text_of(tab, "#day") == "2 of 21"
}

test "an airline with no flights can open every panel, and fly an empty day" {
  var saved = Game(1)
  expect saved.replan(Airline().with_plane(Plane(:ada, :pipit, :halfway)))
  tab = open_game(saved)
  tab.click("Fly the day")
  tab.click("Skip")
  expect tab.is_visible("There are no flights.")
  for topic in ["Journeys", "Fleet", "Books", "City"] { tab.click(topic) }
  expect text_of(tab, "#cash, #forecast, #journeys") == "$99,000 | $0 a day | 0 of 132"
}

test "random use never breaks the page" {
  set_time_limit(2m)
  open_game(rich_game()).run_random_steps(60)
}

test "random use of a game with waves never breaks the page" {
  set_time_limit(2m)
  open_game(game_owning(samples.two_waves())).run_random_steps(60)
}

test "an airline with one plane is told of its connections, and nowhere of a change of planes" {
  var saved = Game(1)
  expect saved.replan(airline_of(["ALD 07:00, HAL 08:40, BRI 10:20, HAL 12:00"]))
  for _ in 0..21 { saved.fly() }
  tab = open_game(saved)
  ending = tab.texts(css("dialog dl div"))
  var words = tab.screen()
  for control in [
    "Keep flying",
    "Ada, Halfway to Brinsea, 08:40",
    "Routes",
    "HAL–ALD",
    "Journeys",
    "Fleet",
    "Books",
    "Help",
  ] {
    tab.click(control)
    words.add(tab.screen())
  }

  untrue = ["changed planes", "changing planes", "change planes", "change of plane"]
  expect untrue.filter(phrase => words.lower_ascii().contains(phrase)) == []
  expect ending.has("Made a connection {saved.log.sum(it => it.changers).with_commas()}")
  expect text_of(tab, "#last-day").ends_with(" {saved.log[20].changers} made a connection")
}
