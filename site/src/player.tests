// What page tests do and read, in a player's terms.
import json
import test_tabs { BrowserTab, css, open_blank_tab }
import ./map/geometry { Point }
import ./rules/cities
import ./rules/game { Game }

// The flight that a new player has to move, so that the two planes meet.
pub const early_flight = "Ada, Halfway to Aldermouth, 10:20"

pub fn text_of(tab: BrowserTab, selector: Str) -> Text { tab.texts(css(selector)).join(" | ") }

// Presses on a flight of 70 minutes, and moves it without letting go.
pub fn hold_and_move(tab: BrowserTab, flight: Str, minutes: F64) {
  width = tab.bounding_box(flight).width
  tab.point_at(flight, 10.0, 10.0)
  tab.pointer_down()
  tab.point_at(flight, 10.0 + width * minutes / 70.0, 10.0)
}

pub fn open_game(saved: Game) -> BrowserTab {
  tab = open_blank_tab()
  tab.store(:local, "game", json.encode(saved))
  tab.visit("/")
  tab.set_frame_rate(5)
  tab
}

// The color that's painted over the terrain at a point of the map.
pub fn sky_at(tab: BrowserTab, point: Point) -> test_tabs.TestColor {
  (sky, places) = (tab.bounding_box(css("#sky")), tab.bounding_box(css(".places")))
  scale = places.width / cities.map_width
  tab.color_at(css("#sky"), places.x - sky.x + point.x * scale, places.y - sky.y + point.y * scale)
}

// A new game, but with money to spare.
pub fn rich_game(bank: Int = 1_000_000) -> Game {
  json.decode<Game>(json.encode(Game(1)).replace(`"bank":30000`, "\"bank\":{bank}"))
}
