// What page tests do and read, in a player's terms.
import test_tabs { BrowserTab, css }

// The flight that a new player has to move, so that the two planes meet.
pub const early_flight = "Ada, Halfway to Aldermouth, 10:20"

pub fn text_of(tab: BrowserTab, selector: Str) -> Text { tab.texts(css(selector)).join(" | ") }

// Presses on a flight of 70 minutes, and moves it without letting go.
pub fn hold_and_move(tab: BrowserTab, flight: Str, minutes: F64) {
  width = tab.bounding_box(flight).width
  tab.point_at(flight, 10.0, 10.0)
  tab.pointer_down()
  tab.point_at(flight, 10.0 + width * minutes / 70.0, 10.0)
}
