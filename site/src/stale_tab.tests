// A tab that's frozen in the background can miss another tab's saves, and go on showing the past.
import test_tabs { css, open_tab }
import ./playing { begin, both_love, press, resume, set_kind, start_game, suggest }
import ./rules/samples { ballot_of }
import ./saves { saved_in, store }

with test_tabs

fn in_the_other_order(saved: Str) -> Text {
  saved.replace(`"first":"Sam","second":"Jo"`, `"first":"Jo","second":"Sam"`)
}

fn in_round_two(saved: Str) -> Text { saved.replace(`"round":1`, `"round":2`) }

test "a welcome screen that was left open doesn't erase the votes cast since" {
  newer = saved_in(resume(:second, "Ada", sam: ballot_of(veto: "Otto")))
  tab = open_tab("/", browser: "empty")
  store(tab, newer, is_heard: false)
  start_game(tab, "Sam", "Jo")
  expect saved_in(tab) == newer
  expect tab.texts(css("h1")) == ["Over to Jo"]
}

test "Sam's old turn doesn't vote for Jo, once they've started over in the other order" {
  tab = resume(:first, "Ada Hugo")
  press(tab, "Love")
  newer = in_the_other_order(saved_in(tab))
  store(tab, newer, is_heard: false)
  press(tab, "Veto")
  expect saved_in(tab) == newer
  expect tab.texts(css("h1")) == ["Over to Jo"]
}

test "an old hand-over doesn't change a hand that's been seen since, or uncover another" {
  tab = begin()
  newer = saved_in(tab).replace(`"is_unseen":true`, `"is_unseen":false`)
  expect newer != saved_in(tab)
  store(tab, newer, is_heard: false)
  if each(false, true) { suggest(tab, "Boys’ names") } else { press(tab, "I’m Sam") }
  expect saved_in(tab) == newer
  expect not tab.is_visible("Sam’s turn")
}

test "an old reveal neither skips a later one nor gives its names away" {
  tab = both_love("Ada Wren")
  store(tab, in_round_two(saved_in(tab)), is_heard: false)
  press(tab, each("Girls’ knockout", "Play round 2"))
  expect tab.texts(css("h1")) == ["The votes are in"]
}

test "an old reveal doesn't change a kind" {
  tab = both_love("Ada")
  newer = in_round_two(saved_in(tab))
  store(tab, newer, is_heard: false)
  set_kind(tab, "Ada", "For either")
  expect saved_in(tab) == newer
  expect tab.texts(css("h1")) == ["The votes are in"]
}

// Every button that saves: those that lead to it from the start of Jo's turn, and then itself.
const ways_to_save = [
  "Love",
  "Maybe",
  "No",
  "Veto",
  "Love/Undo",
  "End turn",
  "Love/Finish the round",
  "Add names/Add as love",
  "Add names/Add as maybe",
  "Add names/Add as veto",
  "Settings/Save",
  "End turn/We’re both here/Play round 2",
  "End turn/We’re both here/Girls’ knockout",
  "End turn/We’re both here/Girls’ knockout/Back to the list",
  "End turn/We’re both here/Girls’ knockout/Skip to round 2",
  "End turn/We’re both here/Girls’ knockout/Can’t agree? Toss a coin",
  "End turn/We’re both here/Girls’ knockout/Keep Ada",
  "End turn/We’re both here/Girls’ knockout/Keep Ada/Undo",
  "End turn/We’re both here/Girls’ knockout/Keep Ada/Back to the list",
  "End turn/We’re both here/Girls’ knockout/Keep Ada/Play round 2",
]

test "no press changes a session that its tab wasn't showing, and the tab then catches up" {
  set_time_limit(120s)
  var buttons = ways_to_save[each(0..ways_to_save.size)].split('/').list()
  last = buttons.pop() else panic("each way has a button")
  tab = resume(:second, "Iris", sam: ballot_of(love: "Ada Wren"), jo: ballot_of(love: "Ada Wren"))
  for button in buttons { press(tab, button) }
  if tab.is_visible("Names of your own") { tab.type("Names of your own", "Tycho") }

  newer = saved_in(tab).replace(`"first":"Sam","second":"Jo"`, `"first":"Alex","second":"Kim"`)
  store(tab, newer, is_heard: false)
  press(tab, last)
  expect saved_in(tab) == newer
  expect not tab.is_visible("Kim’s turn")
  if not tab.is_visible("Your details") { press(tab, "Settings") }
  expect tab.is_visible("Kim’s name")
}
