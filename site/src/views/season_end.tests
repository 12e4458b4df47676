import json
import random
import test_tabs { BrowserTab, becomes_true, css, wait }
import ../money { signed }
import ../player { open_game, text_of }
import ../rules/game { Game }

with test_tabs

test "the last day brings the closing dialog, after which the airline can keep flying" {
  var saved = Game(1)
  for _ in 1..season.length { saved.fly() }
  tab = open_game(saved)
  expect tab.count(css("dialog")) == 0
  tab.click("Fly the day")
  tab.click("Skip")
  saved.fly()
  expect text_of(tab, "dialog h2, .stars") == "Puddle Jumper | ★☆☆☆☆"
  expect tab.texts(css("dialog dd")) == [
    dollars(144_000 + saved.log.sum(it => it.profit)),
    saved.log.sum(it => it.travelers).with_commas(),
    saved.log.sum(it => it.changers).with_commas(),
    "0 of 7",
  ]
  for control in ["Keep flying", "New airline", "Cancel"] { tab.click(control) }
  expect tab.count(css("dialog")) == 0
  tab.click("Fly the day")
  tab.click("Skip")
  expect text_of(tab, "#day") == "23" and tab.count(css("dialog")) == 0
}

test "the closing dialog's chart can be read with the keys" {
  var saved = Game(1)
  for _ in 0..season.length { saved.fly() }
  tab = open_game(saved)
  for key in ["shift+tab", "shift+tab", "left"] { tab.press(key) }
  wait(1s)
  expect text_of(tab, "[role=tooltip]") == "Day 20: {signed(saved.log[19].profit)}"
}

const question = "Start a new airline?"
const rank = "Puddle Jumper"

fn dialogs(tab: BrowserTab) -> List<Text> { tab.texts(css("dialog h2")) }

test "the closing dialog waits for the answer to a question that was asked while the last day flew" {
  set_time_limit(2m)
  var saved = Game(1)
  for _ in 1..season.length { saved.fly() }
  tab = open_game(saved)
  tab.click("Fly the day")
  tab.click("New airline")
  expect becomes_true(1m, () => text_of(tab, "#day") == "22")
  expect dialogs(tab) == [question]
  if each(false, true) {
    tab.click("Cancel")
    expect dialogs(tab) == [rank] and tab.is_focused("Keep flying")
    tab.click("Start a new airline")
  }

  tab.click("Start again")
  expect text_of(tab, "#day, #cash") == "1 of 21 | $30,000" and tab.count(css("dialog")) == 0
}

type Stage = playing | waiting | shown | seen

// The season is ended by another tab, which can happen at any moment.
test "in any order of asking, answering and ending a season, each closing dialog shows once and covers no question" {
  set_time_limit(2m)
  var ended = Game(1)
  for _ in 0..season.length { ended.fly() }
  tab = open_game(Game(1))
  var rng = random.new(each(0..3)), stage = Stage.playing, is_asking = false
  for _ in 0..30 {
    roll = rng.below(3)
    if stage == :playing and roll == 0 {
      tab.store(:local, "game", json.encode(ended))
      stage = if is_asking { :waiting } else { :shown }
    } else if is_asking {
      is_asking = false
      if roll == 1 {
        tab.click("Start again")
        stage = :playing
      } else {
        if roll == 0 { tab.press("escape") } else { tab.click("Cancel") }
        if stage == :waiting { stage = :shown }
      }
    } else if stage == :shown and roll == 0 {
      tab.click("Keep flying")
      stage = :seen
    } else {
      tab.click(if stage == :shown { "Start a new airline" } else { "New airline" })
      is_asking = true
    }

    expect dialogs(tab).has(rank) == (stage == :shown)
    expect dialogs(tab).has(question) == is_asking
  }
}
