// What page tests do and read, in a player's terms.
import json
import test_tabs { BrowserTab, TestColor, css, open_blank_tab }
import ./map/geometry { Point }
import ./rules/airline { Airline }
import ./rules/cities
import ./rules/game { Game, rich_game }
import ./rules/notation { airline_of, days_of, waves_of }

// The flight that a new player has to move, so that the two planes meet.
pub const early_flight = "Ada, Halfway to Aldermouth, 10:20"

pub fn text_of(tab: BrowserTab, selector: Str) -> Text { tab.texts(css(selector)).join(" | ") }

// Presses on a flight or a wave, and moves it without letting go.
pub fn hold_and_move(tab: BrowserTab, piece: Str, minutes: F64) {
  hour = tab.bounding_box(css(".hours div", text: "10")).width
  tab.point_at(piece, 10.0, 10.0)
  tab.pointer_down()
  tab.point_at(piece, 10.0 + hour * minutes / 60.0, 10.0)
}

// Presses a key until the focus is on the target.
pub fn press_until(tab: BrowserTab, key: Str, target: Str) {
  for _ in 0..60 {
    if tab.is_focused(target) { return }
    tab.press(key)
  }

  panic("the keys don't reach {target}")
}

pub fn add_wave(tab: BrowserTab, time: Str) {
  tab.click("Add a wave")
  tab.type("Hour", time[..2])
  tab.type("Minute", time[3..])
  tab.click("Add")
}

pub fn open_game(saved: Game, has_touch: Bool = false, window: (Int, Int)? = none) -> BrowserTab {
  open_save(json.encode(saved), has_touch: has_touch, window: window)
}

pub fn open_on_phone(saved: Game, width: Int = 360, height: Int = 740) -> BrowserTab {
  open_game(saved, has_touch: true, window: (width, height))
}

// Opens the page with this text as its save, which may not be a game at all.
pub fn open_save(save: Str, has_touch: Bool = false, window: (Int, Int)? = none) -> BrowserTab {
  tab = open_blank_tab()
  if has_touch { tab.add_touch_screen() }
  if window is some((width, height)) { tab.resize(width, height) }
  tab.store(:local, "game", save)
  tab.visit("/")

  // Every frame has to run, so a wait is quicker with fewer.
  tab.set_frame_rate(5)
  tab
}

// The colors that the map's upper canvases have at a point.
pub fn sky_at(tab: BrowserTab, point: Point) -> TestColor { color_at(tab, "#sky", point) }
pub fn weather_at(tab: BrowserTab, point: Point) -> TestColor { color_at(tab, "#weather", point) }

fn color_at(tab: BrowserTab, canvas: Str, point: Point) -> TestColor {
  (whole, places) = (tab.bounding_box(css(canvas)), tab.bounding_box(css(".places")))
  offset = point * (places.width / cities.map_width)
  tab.color_at(css(canvas), places.x - whole.x + offset.x, places.y - whole.y + offset.y)
}

// The saved plan, as each plane's day and then the waves.
pub fn saved_plan(tab: BrowserTab) -> List<Text> {
  plan = json.decode<Game>(tab.stored(:local, "game") else panic("nothing is saved")).plan
  days_of(plan) + [waves_of(plan)]
}

// A game on its third day, whose goal is "Fly a feeder".
pub fn feeder_game(plan: Airline, seed: u32 = 1) -> Game {
  var game = rich_game(bank: 9_000_000, seed: seed)
  expect game.replan(airline_of([
    "ALD 07:00, HAL 08:40",
    "BRI 07:00, HAL 08:40",
    "COR 07:00, HAL 08:40",
    "DUN 07:00, HAL 08:40",
  ]))
  for _ in 0..2 { game.fly() }
  expect game.goal() == :feeder and game.replan(plan)
  game
}
