// What page tests do and read, in a player's terms.
import json
import test_tabs { BrowserTab, TestColor, css, open_blank_tab }
import ./map/geometry { Point }
import ./rules/airline { Airline }
import ./rules/cities
import ./rules/game { Game }
import ./rules/samples { airline_of, days_of, one_wave, waves_of }

// The flight that a new player has to move, so that the two planes meet.
pub const early_flight = "Ada, Halfway to Aldermouth, 10:20"

pub fn text_of(tab: BrowserTab, selector: Str) -> Text { tab.texts(css(selector)).join(" | ") }

// Presses on a flight or a wave, and moves it without letting go.
pub fn hold_and_move(tab: BrowserTab, piece: Str, minutes: F64) {
  hour = tab.bounding_box(css(".hours div", text: "10")).width
  tab.point_at(piece, 10.0, 10.0)
  tab.pointer_down()
  tab.point_at(piece, 10.0 + hour * minutes / 60.0, 10.0)
}

// Presses a key until the focus is on the target.
pub fn press_until(tab: BrowserTab, key: Str, target: Str) {
  for _ in 0..60 {
    if tab.is_focused(target) { return }
    tab.press(key)
  }

  panic("the keys don't reach {target}")
}

pub fn add_wave(tab: BrowserTab, time: Str) {
  tab.click("Add a wave")
  tab.type("Hour", time[..2])
  tab.type("Minute", time[3..])
  tab.click("Add")
}

pub fn open_game(saved: Game) -> BrowserTab {
  tab = open_blank_tab()
  tab.store(:local, "game", json.encode(saved))
  tab.visit("/")
  tab.set_frame_rate(5)
  tab
}

// The colors that the map's upper canvases have at a point.
pub fn sky_at(tab: BrowserTab, point: Point) -> TestColor { color_at(tab, "#sky", point) }
pub fn weather_at(tab: BrowserTab, point: Point) -> TestColor { color_at(tab, "#weather", point) }

fn color_at(tab: BrowserTab, canvas: Str, point: Point) -> TestColor {
  (whole, places) = (tab.bounding_box(css(canvas)), tab.bounding_box(css(".places")))
  offset = point * (places.width / cities.map_width)
  tab.color_at(css(canvas), places.x - whole.x + offset.x, places.y - whole.y + offset.y)
}

// A new game, but with money to spare.
pub fn rich_game(bank: Int = 1_000_000, seed: u32 = 1) -> Game {
  json.decode<Game>(json.encode(Game(seed)).replace(`"bank":30000`, "\"bank\":{bank}"))
}

// A game on its first day, with money to spare, which already owns an airline that has waves.
pub fn wave_game(plan: Airline = one_wave(), bank: Int = 9_000_000) -> Game {
  game = rich_game(bank: bank)
  json.decode<Game>(json.encode(game).replace(json.encode(game.plan), json.encode(plan)))
}

// The saved plan, as each plane's day and then the waves.
pub fn saved_plan(tab: BrowserTab) -> List<Text> {
  plan = json.decode<Game>(tab.stored(:local, "game") else panic("nothing is saved")).plan
  days_of(plan) + [waves_of(plan)]
}

// A game on its third day, whose goal is "Fly a feeder".
pub fn feeder_game(plan: Airline, seed: u32 = 1) -> Game {
  var game = rich_game(bank: 9_000_000, seed: seed)
  expect game.replan(airline_of([
    "ALD 07:00, HAL 08:40",
    "BRI 07:00, HAL 08:40",
    "COR 07:00, HAL 08:40",
    "DUN 07:00, HAL 08:40",
  ]))
  for _ in 0..2 { game.fly() }
  expect game.goal() == :feeder and game.replan(plan)
  game
}
