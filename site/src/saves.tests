// The steps that page tests share for writing and reading the browser's storage.
//
// A save's text is written by hand here and in old_saves.tests, and never from today's types. It
// would otherwise change along with them, and hide that a real save no longer opens.
import json
import test_tabs { BrowserTab, open_tab }
import ./rules/votes { Ballot }

// This isn't taken from the page's code, since a different key there would lose every game.
pub const slot = "names-we-both-like"

const sam_and_jo = `{"first":"Sam","second":"Jo","surname":"Okafor","pool":"everything"}`

pub fn saved_in(tab: BrowserTab) -> Text { tab.stored(:local, slot) else panic("a game is saved") }

// Saves as another tab would. A tab that's frozen doesn't hear of it.
pub fn store(tab: BrowserTab, saved: Str, is_heard: Bool = true) {
  tab.store(:local, slot, saved, is_heard: is_heard)
}

pub fn reload_with(tab: BrowserTab, saved: Str) {
  store(tab, saved)
  tab.reload()
}

pub fn open_save(saved: Str) -> BrowserTab {
  tab = open_tab("/")
  reload_with(tab, saved)
  tab
}

// A save of Sam and Jo's game, with no version. `rest` has the session's other fields.
pub fn save_text(round: Int, sam: Ballot, jo: Ballot, rest: Str) -> Text {
  votes = `{"first":` + ballot_text(sam) + `,"second":` + ballot_text(jo) + `}`
  `{"session":{"couple":` + sam_and_jo + `,"round":` + "{round}" + `,"votes":` + votes + ",{rest}}}"
}

fn ballot_text(ballot: Ballot) -> Text {
  entries = ballot.map(
    (key, mark) => json.encode(key)
      + ":"
      + json.fill(`{"vote":?,"spelling":?}`, mark.vote.name, mark.spelling)
  )

  "\{{entries.join(",")}}"
}
