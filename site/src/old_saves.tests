// Saves from the page that had one knockout for all names.
import json
import test_tabs { BrowserTab, css, open_tab }
import ./app
import ./playing { enter, listed, press, set_kind, winners }
import ./rules/samples { ballot_of }
import ./rules/votes { Votes }

with test_tabs

// Both love the names, which were revealed in round 1. `rest` has the session's other fields.
fn open_old_save(names: Str, rest: Str) -> BrowserTab {
  ballot = ballot_of(love: names)
  saved =
    `{"session":{"couple":{"first":"Sam","second":"Jo","surname":"Okafor","pool":"everything"},`
      + `"round":2,"votes":`
      + json.encode(Votes { first: ballot, second: ballot })
      + `,"revealed":`
      + json.encode(ballot.keys())
      + ",{rest}"
      + `}}`

  tab = open_tab("/")
  tab.store(:local, "names-we-both-like", saved)
  tab.reload()
  tab
}

test "the latest winner becomes the winner of each knockout that it fits, behind the curtain" {
  (rest, shown) = each(
    (`"stage":"together","favorite":"Wren"`, "For a girl: Wren Okafor, For a boy: Wren Okafor"),
    (
      `"stage":{"knockout":{"entrants":["Wren","Otto","Ada"],"winners":["Wren","Ada"]}}`,
      "For a girl: Ada Okafor",
    ),
    (
      `"stage":{"knockout":{"entrants":["Wren","Ada","Otto"],"winners":["Ada"]}},"favorite":"Otto"`,
      "For a boy: Otto Okafor",
    ),
    (
      `"stage":{"knockout":{"entrants":["Wren","Ada","Otto"],"winners":["Ada","Ada"]}},"favorite":"Otto"`,
      "For a girl: Ada Okafor",
    ),
  )

  tab = open_old_save("Ada Otto Wren", rest)
  expect tab.texts(css("h1")) == ["The votes are in"] and not tab.screen().contains("Okafor")
  press(tab, "We’re both here")
  expect winners(tab).join(", ") == shown
  expect listed(tab) == "Girls Ada Boys Otto Either Wren"
}

test "an old winner doesn't win the other knockout by changing its kind" {
  tab = open_old_save("Ada Otto Wren", `"stage":"together","favorite":"Otto"`)
  press(tab, "We’re both here")
  set_kind(tab, "Otto", "For either")
  tab.reload()
  press(tab, "We’re both here")
  expect winners(tab) == ["For a boy: Otto Okafor"] and listed(tab) == "Girls Ada Either Otto Wren"
}

const ten_for_either = "Alex Ari Blair Eden Kai Kit Quinn Rory Sage Wren"

test "a save that doesn't say who has played opens, with its winner and no knockout counted" {
  tab = open_old_save(ten_for_either, `"stage":"together","favorite":"Wren"`)
  press(tab, "We’re both here")
  expect enter(tab, each(:girls, :boys)) == "Alex Ari Blair Eden Kai Kit Quinn Wren"
}

test "names that have played count in both knockouts, unless theirs was unfinished" {
  (rest, entrants) = each(
    (
      `"stage":"together","favorite":"Alex","played":["Alex","Ari"]`,
      "Alex Blair Eden Kai Kit Quinn Rory Sage",
    ),
    (
      `"stage":{"knockout":{"entrants":["Ari","Alex"],"winners":["Alex"]}},"favorite":"Kit","played":["Kit"]`,
      "Alex Blair Eden Kai Quinn Rory Sage Wren",
    ),
    (
      `"stage":{"knockout":{"entrants":["Blair","Ari","Alex"],"winners":["Ari"]}},"played":[]`,
      "Alex Ari Blair Eden Kai Kit Quinn Rory",
    ),
  )

  tab = open_old_save(ten_for_either, rest)
  press(tab, "We’re both here")
  expect enter(tab, :girls) == entrants
  press(tab, "Back to the list")
  tab.reload()
  press(tab, "We’re both here")
  expect enter(tab, :boys) == entrants
}

test "an old save still isn't opened if its knockout has a name that isn't shared" {
  tab = open_old_save("Ada", `"stage":{"knockout":{"entrants":["Iris","Ada"],"winners":[]}}`)
  expect tab.is_visible("The votes saved here couldn’t be read, so this is a fresh start.")
}
