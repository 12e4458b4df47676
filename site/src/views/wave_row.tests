import test_tabs { css, open_tab }
import ../player { add_wave, hold_and_move, open_game, saved_plan, text_of }
import ../rules/game { game_owning }
import ../rules/notation { airline_of, days_of }
import ../rules/samples { eight_in_waves, first_forecast, one_wave, two_waves }
import ../rules/waves

with test_tabs

test "a wave is free, moves nothing, and is refused if it's too near another or after the curfew" {
  tab = open_tab("/")
  add_wave(tab, "11:00")
  expect text_of(tab, "#cash, #forecast, .wave") == "$30,000 | −$2,034 a day | 11:00"
  expect text_of(tab, ".summary")
    == "11:00 wave: 0 travelers change planes Pick a flight to join it to this wave."
  add_wave(tab, "11:25")
  expect tab.is_visible("A wave at 11:25 would be less than 30 minutes from another.")
  tab.press("escape")
  add_wave(tab, "23:05")
  expect tab.is_visible("A wave is between 06:00 and 23:00.")
  tab.press("escape")
  add_wave(tab, "06:00")
  expect text_of(tab, ".wave") == "06:00 | 11:00"
    and text_of(tab, ".wave[aria-pressed=true]") == "06:00"
}

test "a click on the row adds a wave at that time, whose band covers the half hour before" {
  tab = open_tab("/")
  (row, two) = (tab.bounding_box(css(".markers")), tab.bounding_box(css(".hours div", text: "14")))
  tab.point_at(css(".markers"), two.x - row.x + two.width / 2.0, 10.0)
  tab.pointer_down()
  tab.pointer_up()
  expect text_of(tab, ".wave") == "14:30"
  band = tab.bounding_box(css(".bands i"))
  expect band.x.is_near(two.x, 0.5) and band.width.is_near(two.width / 2.0, 0.5)
}

test "removing a wave leaves every time as it is, and can be undone" {
  tab = open_game(game_owning(one_wave()))
  tab.click("Wave at 11:00")
  tab.click("Remove wave")
  expect saved_plan(tab) == days_of(one_wave()).map(day => day.replace(" [11:00]", "")) + [""]
  expect text_of(tab, "#forecast, .wave, .summary") == "+$882 a day"
  tab.click("Undo")
  expect saved_plan(tab) == days_of(one_wave()) + ["11:00"]
}

test "the forecast follows a dragged wave to either end, and each drag is one step to undo" {
  tab = open_game(game_owning(one_wave()))
  hold_and_move(tab, "Wave at 11:00", -240.0)
  expect text_of(tab, "#forecast, .wave") == "−$567 a day | 09:20"
  tab.pointer_up()
  expect saved_plan(tab)[0] == "HAL 06:00, ALD 07:40 [09:20], HAL 09:20 [09:20], ALD 12:40"
  tab.click("Undo")
  expect saved_plan(tab) == days_of(one_wave()) + ["11:00"] and tab.is_disabled("Undo")
  hold_and_move(tab, "Wave at 11:00", 620.0)
  expect text_of(tab, "#forecast, .wave") == "−$753 a day | 20:10"

  // The flights that it pushed spring back.
  tab.press("escape")
  tab.pointer_up()
  expect text_of(tab, "#forecast, .wave") == "+$882 a day | 11:00" and tab.is_disabled("Undo")
}

test "waves as near as they can be don't cover each other, and follow the pointer as any other" {
  tab = open_game(game_owning(airline_of(["HAL 07:00, ALD 09:00"], waves: ["10:00", "10:30"])))
  tab.resize(360, 740)
  boxes = tab.bounding_boxes(css(".wave"))
  expect boxes[0].x + boxes[0].width <= boxes[1].x + 0.1
  expect not tab.overflows_horizontally(css("html, .wave"))
  hold_and_move(tab, "Wave at 10:00", -90.0)
  expect text_of(tab, ".wave") == "08:30 | 10:30"
}

test "another tab sees a wave move, and its own drag of that wave ends if the wave is removed" {
  first = open_game(game_owning(one_wave()))
  second = open_tab("/")
  first.press_in("Wave at 11:00", "right")
  hold_and_move(second, "Wave at 11:05", 60.0)
  first.click("Remove wave")
  second.pointer_up()
  for tab in [first, second] {
    expect text_of(tab, ".wave, .summary") == ""
    expect tab.is_visible("Ada, Halfway to Aldermouth, 11:05")
  }
}

test "picking a wave counts those who change planes in it, and picks out its flights and threads" {
  tab = open_game(game_owning(two_waves()))
  expect tab.count(css("path.in-wave, .dimmed")) == 0
  tab.click("Wave at 08:00")
  expect text_of(tab, ".summary")
    == "08:00 wave: 15 travelers change planes 2 in at 07:30 · 2 out at 08:00"
  tab.click("Wave at 11:20")
  expect text_of(tab, ".summary b") == "11:20 wave: 11 travelers change planes"
  expect tab.count(css(".flight:not(.dimmed)[aria-label$='in the 11:20 wave']")) == 4
  expect tab.count(css(".dimmed")) == 4

  // Both run from minute 650 to 680, and from one lane to the other.
  expect tab.count(css("path.in-wave")) == 2
  for curve in ["M 650 5 C 680 5 650 15 680 15", "M 650 15 C 680 15 650 5 680 5"] {
    expect tab.count(css("path.in-wave[d='{curve}']")) == 1
  }
}

test "eight planes follow a dragged wave, and so does its count" {
  set_time_limit(2m)
  tab = open_game(game_owning(eight_in_waves()))
  hold_and_move(tab, "Wave at 13:10", 60.0)
  moved = waves.moved(eight_in_waves(), :wave(2), 60).plan
  changes = waves.changes_among(waves.flights_in(moved, moved.waves[2]), first_forecast(moved))
  expect text_of(tab, ".summary b")
    == "13:20 wave: {changes.sum(it => it.count)} travelers change planes"
  expect tab.count(css("path.in-wave")) == changes.size and changes.size > 20
}

test "a phone scrolls to each new wave" {
  tab = open_tab("/")
  tab.resize(360, 740)
  for time in ["22:00", "07:00"] {
    add_wave(tab, time)
    (marker, names) = (tab.bounding_box("Wave at {time}"), tab.bounding_box(css(".adder")))
    expect marker.x > names.width - 1.0 and marker.x + marker.width < 361.0
  }
}
