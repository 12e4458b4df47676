import test_tabs { css }
import ../player { hold_and_move, open_game, saved_plan, text_of }
import ../rules/game { game_owning }
import ../rules/notation { airline_of, days_of }
import ../rules/samples { one_wave }

with test_tabs

const beas_eleven = ".lane[aria-label=Bea] .flight:nth-of-type(3)"

test "dragging a flight in a wave moves the wave, and the page names the plane that stops it" {
  tab = open_game(
    game_owning(
      airline_of(
        [
          "HAL 07:00, ALD 09:20 [11:00], HAL 11:00 [11:00], ALD 12:50 [14:30]",
          "HAL 07:40, BRI 09:20 [11:00], HAL 11:00 [11:00], BRI 12:40",
        ],
        waves: ["11:00", "14:30"],
      )
    )
  )

  expect text_of(tab, "#forecast, #stopped") == "+$986 a day"
  hold_and_move(tab, css(beas_eleven), 90.0)
  stopped = "+$1,195 a day | Ada can’t take this wave any further. | Ada Pipit"
  expect text_of(tab, "#forecast, #stopped, .stopping") == stopped
  tab.pointer_up()
  expect text_of(tab, "#forecast, #stopped, .stopping") == stopped
  expect saved_plan(tab) == [
    "HAL 07:00, ALD 09:30 [11:10], HAL 11:10 [11:10], ALD 12:50 [14:30]",
    "HAL 07:40, BRI 09:30 [11:10], HAL 11:10 [11:10], BRI 12:50",
    "11:10, 14:30",
  ]
  tab.click("Five minutes earlier")
  expect saved_plan(tab)[2] == "11:05, 14:30" and tab.count(css("#stopped, .stopping")) == 0
}

test "the keys move a flight's whole wave, and say which planes stop it" {
  tab = open_game(game_owning(one_wave()))
  tab.focus(css(beas_eleven))
  for _ in 0..3 { tab.press("shift+left") }
  expect saved_plan(tab)[2] == "09:30" and tab.count(css("#stopped")) == 0
  tab.press("shift+left")
  expect text_of(tab, "#stopped") == "Ada and Bea can’t take this wave any further."
  expect saved_plan(tab)[2] == "09:20"
  tab.press("escape")
  expect tab.count(css("#stopped")) == 0
}

test "a loose flight is dragged no further than its plane's next flight in a wave allows" {
  tab = open_game(game_owning(one_wave()))
  hold_and_move(tab, "Ada, Halfway to Aldermouth, 07:00", 300.0)
  tab.pointer_up()
  expect saved_plan(tab) == days_of(one_wave()).map(it => it.replace("07:00", "07:40")) + ["11:00"]
}

test "an edit by the keys in the middle of a wave's drag keeps the wave where it's shown" {
  tab = open_game(game_owning(one_wave()))
  hold_and_move(tab, css(beas_eleven), 60.0)
  tab.press_in("Cancel round trip", "enter")
  tab.pointer_up()
  expect saved_plan(tab)[1..] == ["HAL 07:40, BRI 10:20 [12:00]", "12:00"]
}

test "on a phone, the plane that stops a wave is named in view however far the page is scrolled" {
  tab = open_game(game_owning(one_wave()))
  tab.resize(360, 400)
  tab.focus(css(beas_eleven))
  for _ in 0..4 { tab.press("shift+left") }
  tab.focus("More changes")
  notice = tab.bounding_box(css("#stopped"))
  expect notice.y > 100.0 and notice.y + notice.height <= 400.0 and notice.x + notice.width <= 360.0
}
