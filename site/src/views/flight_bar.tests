import test_tabs { BrowserTab, css, open_tab, wait }
import ../player {
  add_wave, early_flight, open_game, open_on_phone, press_until, saved_plan, text_of,
}
import ../rules/game { Game, game_owning }
import ../rules/notation { airline_of, days_of, waves_of }
import ../rules/samples { one_wave }
import ../rules/waves { Piece }

with test_tabs

// What a new game's four flights are called, as each one's turn comes to join a wave at 11:00.
const joiners = [
  "Ada, Aldermouth to Halfway, 08:40",
  "Ada, Halfway to Aldermouth, 11:00",
  "Bea, Brinsea to Halfway, 09:20",
  "Bea, Halfway to Brinsea, 11:00",
]

fn has_one_wave(tab: BrowserTab) -> Bool {
  saved_plan(tab) == days_of(one_wave()) + ["11:00"]
    and text_of(tab, ".wave, .gates b") == "11:00 | 2 HAL gates"
    and tab.count(css(".pinned")) == 4
}

test "four flights join a wave, and are still in it after a reload and after the day is flown" {
  tab = open_tab("/")
  add_wave(tab, "11:00")
  for flight in joiners {
    tab.click(flight)
    tab.click("Join a wave")
    tab.click("Join the 11:00 wave")
  }

  expect has_one_wave(tab) and text_of(tab, "#cash, #forecast") == "$30,000 | +$882 a day"
  expect tab.is_visible("Ada, Aldermouth to Halfway, 09:20, in the 11:00 wave")
  tab.click("Wave at 11:00")
  expect text_of(tab, ".summary b") == "11:00 wave: 42 travelers change planes"
  tab.reload()
  expect has_one_wave(tab)
  tab.click("Fly the day")
  tab.click("Skip")
  expect has_one_wave(tab)
}

test "four flights can join a wave by the keys alone, through the bar or with W" {
  set_time_limit(2m)
  has_shortcut = each(false, true)
  tab = open_tab("/")
  press_until(tab, "tab", "Add a wave")
  tab.press("enter")
  press_until(tab, "tab", "Add")
  tab.press("enter")
  for flight in joiners {
    press_until(tab, if has_shortcut or flight == joiners[0] { "tab" } else { "shift+tab" }, flight)
    if has_shortcut {
      tab.press("w")
    } else {
      tab.press("enter")
      press_until(tab, "tab", "Join a wave")
      tab.press("enter")
    }

    press_until(tab, "down", "Join the 11:00 wave")
    tab.press("enter")
  }

  expect has_one_wave(tab)
}

test "four flights can join a wave by touch on a phone, where a finger can also drag the wave" {
  tab = open_on_phone(Game(1))
  tab.tap("Add a wave")
  form = tab.bounding_box(css("form"))
  expect form.x >= 0.0 and form.x + form.width <= 360.0
  tab.tap("Add")
  for flight in joiners {
    for control in [flight, "Join a wave", "Join the 11:00 wave"] { tab.tap(control) }
    expect not tab.overflows_horizontally(css("html, #flight-bar"))
  }

  expect has_one_wave(tab)
  tab.finger_down("Wave at 11:00", 10.0, 10.0)
  tab.finger_move("Wave at 11:00", 10.0 - tab.bounding_box("Wave at 11:00").width, 10.0)
  tab.finger_up()
  expect text_of(tab, ".wave") == "10:00" and not tab.overflows_horizontally(css("#flight-bar"))
  tab.tap("Remove wave")
  expect tab.count(css(".wave, .pinned")) == 0
}

test "a flight that can't fit in a wave is told so, and one that leaves a wave doesn't move" {
  tab = open_game(game_owning(one_wave()))
  tab.click("Ada, Halfway to Aldermouth, 07:00")
  tab.click("Join a wave")
  expect text_of(tab, "[role=menuitem]") == "Ada’s day can’t fit it in the 11:00 wave"
  expect tab.is_disabled(css("[role=menuitem]"))
  tab.press("escape")
  tab.click("Ada, Aldermouth to Halfway, 09:20, in the 11:00 wave")
  tab.click("In 11:00 wave")
  tab.click("Leave the 11:00 wave")
  expect saved_plan(tab)[0] == "HAL 07:00, ALD 09:20, HAL 11:00 [11:00], ALD 12:40"
  expect tab.count(css(".pinned")) == 3 and tab.is_visible("Join a wave")
}

test "there's nothing to join until a wave is added, or for a flight that misses Halfway" {
  tab = open_game(game_owning(airline_of(["HAL 07:00, ALD 09:00, BRI 17:00"])))
  tab.click("Ada, Aldermouth to Brinsea, 09:00")
  expect not tab.is_visible("Join a wave")
  tab.click("Ada, Halfway to Aldermouth, 07:00")
  tab.click("Join a wave")
  expect text_of(tab, "[role=menuitem]") == "First add a wave, above the timetable"
}

test "only a loose flight offers to wait for one that it just misses" {
  tab = open_tab("/")
  add_wave(tab, "10:20")
  tab.click(early_flight)
  expect tab.is_visible("Wait 40 min for BRI")
  tab.click("Join a wave")
  tab.click("Join the 10:20 wave")
  expect tab.count(css(".wait")) == 0
}

test "the waves that a flight can join are listed before those that it can't" {
  tab = open_game(game_owning(airline_of(["HAL 07:00, ALD 09:20 [11:00]"], waves: [
    "06:00", "11:00", "15:00",
  ])))
  tab.press_in("Ada, Aldermouth to Halfway, 09:20, in the 11:00 wave", "w")
  expect text_of(tab, "[role=menuitem]")
    == "Leave the 11:00 wave | Join the 15:00 wave | Ada’s day can’t fit it in the 06:00 wave"
  tab.click("Join the 15:00 wave")
  expect saved_plan(tab)[0] == "HAL 07:00, ALD 13:20 [15:00]"
}

const earlier = "Five minutes earlier"
const later = "Five minutes later"

// Picks a flight or a wave by touch, and scrolls to its buttons.
fn pick(tab: BrowserTab, piece: Str) {
  // These tests wait a second after each of many taps.
  tab.set_frame_rate(2)
  tab.tap(piece)
  tab.focus(later)
}

// To the nearest pixel, since a button shrinks a little while it's pressed.
fn middle_of(tab: BrowserTab, button: Str) -> (F64, F64) {
  box = tab.bounding_box(button)
  ((box.x + box.width / 2.0).round(), (box.y + box.height / 2.0).round())
}

// Taps a place in the window, whatever is there by now. It takes its time, since the
// page ignores a quick second tap that lands on another control.
fn tap_spot(tab: BrowserTab, spot: (F64, F64)) {
  page = tab.bounding_box(css("main"))
  tab.finger_down(css("main"), spot.0 - page.x, spot.1 - page.y)
  tab.finger_up()
  wait(1s)
}

test "nine taps on one spot make a flight 45 minutes later, though Wait goes meanwhile" {
  set_time_limit(2m)
  tab = open_on_phone(Game(1), width: each(360, 390, 700, 1366), height: 844)
  pick(tab, early_flight)
  expect tab.is_visible("Wait 40 min for BRI")
  spot = middle_of(tab, later)
  for _ in 0..9 { tap_spot(tab, spot) }
  expect saved_plan(tab)[0] == "HAL 07:00, ALD 08:40, HAL 11:05, ALD 12:45"
  expect text_of(tab, "#cash") == "$30,000"
}

test "twelve taps on one spot make a flight an hour earlier, though Wait comes meanwhile" {
  set_time_limit(2m)
  tab = open_on_phone(Game(1), width: each(360, 390, 700, 1366), height: 844)
  pick(tab, "Bea, Halfway to Brinsea, 11:00")
  spot = middle_of(tab, earlier)
  for _ in 0..12 { tap_spot(tab, spot) }
  expect saved_plan(tab)[1] == "HAL 06:40, BRI 08:20, HAL 10:00, BRI 12:40"
  expect tab.is_visible("Wait 20 min for ALD")
}

fn steps_of(tab: BrowserTab) -> List<(F64, F64)> {
  [earlier, later].map(button => middle_of(tab, button))
}

test "whatever is picked, ‹ and › stay put, and each tap on one moves just that, just that way" {
  set_time_limit(2m)
  (start, label, piece) = each(
    (Game(1), early_flight, Piece.flight(:ada, 2)),
    (
      game_owning(one_wave()),
      "Ada, Halfway to Aldermouth, 11:00, in the 11:00 wave",
      Piece.flight(:ada, 2),
    ),
    (game_owning(one_wave()), "Wave at 11:00", Piece.wave(0)),
  )

  tab = open_on_phone(start, width: each(480, 800), height: 844)
  pick(tab, label)
  spots = steps_of(tab)
  var plan = start.plan
  for (spot, minutes) in [(spots[1], 5), (spots[0], -5)] {
    for _ in 0..9 {
      tap_spot(tab, spot)
      plan = waves.moved(plan, piece, minutes).plan
      expect steps_of(tab) == spots
      expect saved_plan(tab) == days_of(plan) + [waves_of(plan)]
    }
  }
}

// Anything above the buttons or beside them could wrap differently at just a few widths.
test "at any width, ‹ and › are where they were after a move changes the figures and the offers" {
  set_time_limit(2m)
  from = each(360, 560, 760, 960)
  tab = open_on_phone(Game(1), width: from, height: 1000)
  pick(tab, early_flight)
  widths = List.filled_by(20, at => from + 10 * at)
  before = widths.map(width => steps_at(tab, width))
  tab.tap("Wait 40 min for BRI")
  expect text_of(tab, "#forecast span, .wait") == "+$124"
  for at, width in widths { expect (width, steps_at(tab, width)) == (width, before[at]) }
}

fn steps_at(tab: BrowserTab, width: Int) -> List<(F64, F64)> {
  tab.resize(width, 1000)
  steps_of(tab)
}
