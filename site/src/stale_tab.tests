// A tab that's frozen in the background can miss another tab's saves, and go on showing the past.
import test_tabs { BrowserTab, css, open_tab }
import ./app
import ./playing { open_reveal, press, resume }
import ./rules/samples { ballot_of }

with test_tabs

fn saved_in(tab: BrowserTab) -> Text {
  tab.stored(:local, "names-we-both-like") else panic("a session is saved")
}

fn save_unheard(tab: BrowserTab, saved: Str) {
  tab.store(:local, "names-we-both-like", saved, is_heard: false)
}

fn in_the_other_order(saved: Str) -> Text {
  saved.replace(`"first":"Sam","second":"Jo"`, `"first":"Jo","second":"Sam"`)
}

fn in_round_two(saved: Str) -> Text { saved.replace(`"round":1`, `"round":2`) }

test "a welcome screen that was left open doesn't erase the votes cast since" {
  newer = saved_in(resume(:second, "Ada", sam: ballot_of(veto: "Otto")))
  tab = open_tab("/", browser: "empty")
  save_unheard(tab, newer)
  tab.type("Who goes first", "Sam")
  tab.type("Who goes second", "Jo")
  press(tab, "Start the first round")
  expect saved_in(tab) == newer
  expect tab.texts(css("h1")) == ["Over to Jo"]
}

test "Sam's old turn doesn't vote for Jo, once they've started over in the other order" {
  tab = resume(:first, "Ada Hugo")
  press(tab, "Love")
  newer = in_the_other_order(saved_in(tab))
  save_unheard(tab, newer)
  press(tab, "Veto")
  expect saved_in(tab) == newer
  expect tab.texts(css("h1")) == ["Over to Jo"]
}

test "an old reveal neither skips a later one nor gives its names away" {
  tab = open_reveal(ballot_of(love: "Ada Hugo"), ballot_of(love: "Ada Hugo"))
  save_unheard(tab, in_round_two(saved_in(tab)))
  press(tab, each("Start the knockout", "Play round 2"))
  expect tab.texts(css("h1")) == ["The votes are in"]
}
