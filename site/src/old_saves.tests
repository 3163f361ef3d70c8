// Every save that an earlier version of the page wrote still opens.
import json
import test_tabs { css }
import ./playing {
  enter, judge_all, listed, marks, my_votes, offered, on_to_jos_votes, press, reload_reveal,
  reload_turn, set_kind, suggest, top_card, winners,
}
import ./rules/samples { ballot_of }
import ./saves { open_save, save_text, saved_in }

with test_tabs

// The page that had one knockout for all names

// Both love Ada and Wren, Sam vetoed Otto, and Ada won.
pub const save_with_one_winner =
  `{"session":{"couple":{"first":"Sam","second":"Jo","surname":"Okafor","pool":"everything"},`
    + `"round":1,"votes":{"first":{"Ada":{"vote":"love","spelling":"Ada"},`
    + `"Wren":{"vote":"love","spelling":"Wren"},"Otto":{"vote":"veto","spelling":"Otto"}},`
    + `"second":{"Ada":{"vote":"love","spelling":"Ada"},"Wren":{"vote":"love","spelling":"Wren"}}},`
    + `"stage":"together","favorite":"Ada","played":["Ada","Wren"]}}`

// Both love the names, which were revealed in round 1. `rest` has the session's other fields.
fn one_knockout_save(names: Str, rest: Str) -> Text {
  ballot = ballot_of(love: names)
  save_text(2, ballot, ballot, `"revealed":` + json.encode(names.words().list()) + ",{rest}")
}

test "the latest winner becomes the winner of each knockout that it fits, behind the curtain" {
  (rest, shown) = each(
    (`"stage":"together","favorite":"Wren"`, "For a girl: Wren Okafor, For a boy: Wren Okafor"),
    (
      `"stage":{"knockout":{"entrants":["Wren","Otto","Ada"],"winners":["Wren","Ada"]}}`,
      "For a girl: Ada Okafor",
    ),
    (
      `"stage":{"knockout":{"entrants":["Wren","Ada","Otto"],"winners":["Ada"]}},"favorite":"Otto"`,
      "For a boy: Otto Okafor",
    ),
    (
      `"stage":{"knockout":{"entrants":["Wren","Ada","Otto"],"winners":["Ada","Ada"]}},"favorite":"Otto"`,
      "For a girl: Ada Okafor",
    ),
  )

  tab = open_save(one_knockout_save("Ada Otto Wren", rest))
  expect tab.texts(css("h1")) == ["The votes are in"] and not tab.screen().contains("Okafor")
  press(tab, "We’re both here")
  expect winners(tab).join(", ") == shown
  expect listed(tab) == "Girls Ada Boys Otto Either Wren"
}

test "an old winner doesn't win the other knockout by changing its kind" {
  tab = open_save(one_knockout_save("Ada Otto Wren", `"stage":"together","favorite":"Otto"`))
  press(tab, "We’re both here")
  set_kind(tab, "Otto", "For either")
  reload_reveal(tab)
  expect winners(tab) == ["For a boy: Otto Okafor"] and listed(tab) == "Girls Ada Either Otto Wren"
}

const ten_for_either = "Alex Ari Blair Eden Kai Kit Quinn Rory Sage Wren"

test "a save that doesn't say who has played opens, with its winner and no knockout counted" {
  tab = open_save(one_knockout_save(ten_for_either, `"stage":"together","favorite":"Wren"`))
  press(tab, "We’re both here")
  expect enter(tab, each(:girls, :boys)) == "Alex Ari Blair Eden Kai Kit Quinn Wren"
}

test "names that have played count in both knockouts, unless theirs was unfinished" {
  (rest, entrants) = each(
    (
      `"stage":"together","favorite":"Alex","played":["Alex","Ari"]`,
      "Alex Blair Eden Kai Kit Quinn Rory Sage",
    ),
    (
      `"stage":{"knockout":{"entrants":["Ari","Alex"],"winners":["Alex"]}},"favorite":"Kit","played":["Kit"]`,
      "Alex Blair Eden Kai Quinn Rory Sage Wren",
    ),
    (
      `"stage":{"knockout":{"entrants":["Blair","Ari","Alex"],"winners":["Ari"]}},"played":[]`,
      "Alex Ari Blair Eden Kai Kit Quinn Rory",
    ),
  )

  tab = open_save(one_knockout_save(ten_for_either, rest))
  press(tab, "We’re both here")
  expect enter(tab, :girls) == entrants
  press(tab, "Back to the list")
  reload_reveal(tab)
  expect enter(tab, :boys) == entrants
}

test "an old save still isn't opened if its knockout has a name that isn't shared" {
  tab = open_save(
    one_knockout_save("Ada", `"stage":{"knockout":{"entrants":["Iris","Ada"],"winners":[]}}`)
  )
  expect tab.is_visible("The votes saved here couldn’t be read, so this is a fresh start.")
}

// Pages that kept less about a turn

// Sam said no to Otto and maybe to Ada, and then vetoed Ada in Add names.
const save_without_undoable =
  `{"session":{"couple":{"first":"Sam","second":"Jo","surname":"Okafor","pool":"everything"},`
    + `"round":1,"votes":{"first":{"Otto":{"vote":"no","spelling":"Otto"},`
    + `"Ada":{"vote":"veto","spelling":"Ada"}},"second":{}},"stage":{"turn":{"voter":"first",`
    + `"waiting":[{"key":"Hugo","spelling":"Hugo"}],"judged":[{"key":"Otto","spelling":"Otto"},`
    + `{"key":"Ada","spelling":"Ada"}]}},"revealed":[]}}`

test "a save that doesn't say where its votes were given opens, and only later cards are undone" {
  tab = open_save(save_without_undoable)
  press(tab, "I’m Sam")
  expect tab.is_visible("2 of 3 done") and tab.is_disabled("Undo")
  for button in ["Love", "Undo"] { press(tab, button) }
  expect top_card(tab) == "Hugo" and tab.is_visible("2 of 3 done") and tab.is_disabled("Undo")
  expect my_votes(tab) == ["Ada: veto", "Otto: no"]
}

test "a card that an earlier version saved comes back in its vote's spelling too" {
  tab = open_save(
    `{"session":{"couple":{"first":"Sam","second":"Jo","surname":"Okafor","pool":"everything"},`
      + `"round":1,"votes":{"first":{"Sarah":{"vote":"no","spelling":"Sara"}}},`
      + `"stage":{"turn":{"voter":"first","waiting":[],"judged":[{"key":"Sarah","spelling":"Sarah"}],`
      + `"undoable":[{"key":"Sarah","spelling":"Sarah"}]}}}}`
  )

  for button in ["I’m Sam", "Undo"] { press(tab, button) }
  reload_turn(tab)
  expect top_card(tab) == "Sara" and offered(tab) == ["Sarah", "Sara"]
}

test "a turn that an earlier version saved keeps its hand" {
  stage = `"stage":{"turn":{"voter":"first","waiting":[{"key":"Ada","spelling":"Ada"},`
    + `{"key":"Iris","spelling":"Iris"}]}}`
  tab = open_save(save_text(1, Map(), Map(), stage))
  suggest(tab, "Boys’ names")
  press(tab, "I’m Sam")
  expect judge_all(tab, _ => "No") == ["Ada", "Iris"]
}

// The page that had no marks in My votes

// This was saved at the start of round 2. Its hand is cut to one card.
const save_from_before_the_marks = `{"session":{"stet_version":2,`
  + `"couple":{"first":"Sam","second":"Jo","surname":"Okafor","pool":"everything"},"round":2,`
  + `"votes":{"first":{"Ada":{"vote":"love","spelling":"Ada"},`
  + `"Catherine":{"vote":"love","spelling":"Kathryn"},"Iris":{"vote":"love","spelling":"Iris"},`
  + `"Otto":{"vote":"maybe","spelling":"Otto"}},"second":{"Ada":{"vote":"love","spelling":"Ada"},`
  + `"Otto":{"vote":"love","spelling":"Otto"},"Catherine":{"vote":"love","spelling":"Catherine"},`
  + `"Iris":{"vote":"no","spelling":"Iris"}}},"stage":{"turn":{"voter":"first",`
  + `"waiting":[{"key":"Jasmine","spelling":"Jasmine"}],"judged":[],"undoable":[]}},`
  + `"revealed":["Ada","Catherine","Otto"],"kinds":{},"girls":{"played":[]},"boys":{"played":[]}}}`

test "a save from before the marks gets them, and looking at them doesn't change it" {
  set_time_limit(120s)
  tab = open_save(save_from_before_the_marks)
  for button in ["I’m Sam", "My votes"] { press(tab, button) }
  expect marks(tab) == ["3 of these are on your shared list.", "Ada", "Kathryn", "Otto"]
  expect saved_in(tab) == save_from_before_the_marks
  on_to_jos_votes(tab)
  expect marks(tab) == ["3 of these are on your shared list.", "Ada", "Catherine", "Otto"]
}
