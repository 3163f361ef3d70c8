// The steps that page tests share. Sam goes first, and Jo second.
import json
import test_tabs { BrowserTab, css, open_tab, wait }
import ./rules/contest { Contest }
import ./rules/names { name_of }
import ./rules/samples { ballot_of }
import ./rules/votes { Ballot, Person }
import ./saves { open_save, save_text }

// Clicks, and pauses as a person would.
pub fn press(tab: BrowserTab, target: Str) {
  tab.click(target)
  wait(500ms)
}

// Beginning a game

// Fills in the welcome form.
pub fn start_game(tab: BrowserTab, first: Str, second: Str, surname: Str = "") {
  tab.type("Who goes first", first)
  tab.type("Who goes second", second)
  tab.type("Baby’s surname", surname)
  press(tab, "Start the first round")
}

// Opens a new game, at Sam's curtain.
pub fn begin() -> BrowserTab {
  tab = open_tab("/")
  start_game(tab, "Sam", "Jo", surname: "Okafor")
  tab
}

// Opens a saved session in the middle of a turn, with these names still to judge.
pub fn resume(voter: Person, hand: Str, sam: Ballot = Map(), jo: Ballot = Map()) -> BrowserTab {
  cards = hand.words().list().map(it => json.fill(`{"key":?,"spelling":?}`, name_of(it).key, it))
  stage = `"stage":{"turn":{"voter":"` + voter.name + `","waiting":[` + cards.join(",") + `]}}`
  tab = open_save(save_text(1, sam, jo, stage))
  press(tab, if voter == :first { "I’m Sam" } else { "I’m Jo" })
  tab
}

pub fn open_reveal(sam: Ballot, jo: Ballot) -> BrowserTab {
  tab = resume(:second, "", sam: sam, jo: jo)
  finish_round(tab)
  tab
}

// Opens a reveal.
pub fn both_love(names: Str) -> BrowserTab {
  open_reveal(ballot_of(love: names), ballot_of(love: names))
}

// In a turn

pub fn top_card(tab: BrowserTab) -> Text { tab.texts(css(".name-card .given"))[0] }

// The spellings on the top card.
pub fn offered(tab: BrowserTab) -> List<Text> { tab.texts(css(".swipe .spellings button")) }

// Votes on the rest of the hand, and returns its names.
pub fn judge_all(tab: BrowserTab, button_for: fn(Str) -> Text) -> List<Text> {
  var seen = List<Text>()
  while tab.is_enabled("Love") {
    name = top_card(tab)
    press(tab, button_for(name))
    seen.push(name)
  }

  seen
}

// Types a list in Add names, without adding it.
pub fn type_names(tab: BrowserTab, names: Str) {
  tab.click("Add names")
  tab.type("Names of your own", names)
}

pub fn add_names(tab: BrowserTab, names: Str, button: Str) {
  type_names(tab, names)
  tab.click(button)
}

// The notes under the box in Add names.
pub fn notes(tab: BrowserTab) -> List<Text> { tab.texts(css(".alert")) }

pub fn one_name_note(entry: Str) -> Text {
  "“{entry}” counts as one name. Put commas between different names, and leave off the surname."
}

// Reads My votes, latest first, and goes back to the cards.
pub fn my_votes(tab: BrowserTab) -> List<Text> {
  tab.click("My votes")
  rows = tab.texts(css(".voted-name")).map(name => "{name}: {tab.value("Vote on {name}")}")
  tab.click("Cards")
  rows
}

pub fn change_vote(tab: BrowserTab, name: Str, vote: Str) {
  tab.click("My votes")
  tab.type("Vote on {name}", vote)
}

// My votes' count of shared names, if it has one, and then the marked names in alphabetical order.
pub fn marks(tab: BrowserTab) -> List<Text> {
  names = tab.texts(css("td", showing: "Shared")).map(cell => cell.replace(" Shared", ""))
  tab.texts(css(".shared-count")) + names.sorted()
}

// Moving on

pub fn end_turn(tab: BrowserTab) {
  tab.click("Cards")
  press(tab, if tab.is_enabled("End turn") { "End turn" } else { css(".finished button") })
}

pub fn pass_to_jo(tab: BrowserTab) {
  end_turn(tab)
  press(tab, "I’m Jo")
}

pub fn on_to_jos_votes(tab: BrowserTab) {
  pass_to_jo(tab)
  press(tab, "My votes")
}

// Ends Jo's turn, and looks at the result.
pub fn finish_round(tab: BrowserTab) {
  end_turn(tab)
  press(tab, "We’re both here")
}

// Plays from Sam's curtain to the reveal. Both may say maybe to a name.
pub fn play_round(tab: BrowserTab, maybe: Str? = none) {
  for person in ["Sam", "Jo"] {
    press(tab, "I’m {person}")
    if maybe is some(name) { add_names(tab, name, "Add as maybe") }
    end_turn(tab)
  }

  press(tab, "We’re both here")
}

// Reloads in Sam's turn, and lifts the curtain again.
pub fn reload_turn(tab: BrowserTab) {
  tab.reload()
  press(tab, "I’m Sam")
}

pub fn reload_reveal(tab: BrowserTab) {
  tab.reload()
  press(tab, "We’re both here")
}

// At the reveal, and in a knockout

// The headings and names of the list at the foot of the screen.
pub fn listed(tab: BrowserTab) -> Text {
  tab.texts(css(".short-list h3, .short-list li")).join(" ")
}

pub fn winners(tab: BrowserTab) -> List<Text> { tab.texts(css(".winners p")) }

pub fn copy_of(tab: BrowserTab) -> Text {
  press(tab, "Copy the shared list")
  tab.copied() else panic("the list was copied")
}

pub fn set_kind(tab: BrowserTab, name: Str, kind: Str) {
  tab.click(css("[aria-label^='{name}: For']"))
  tab.click(css("[role=option]", text: kind))
  wait(500ms)
}

// Starts a knockout, and returns its names in alphabetical order.
pub fn enter(tab: BrowserTab, contest: Contest) -> Text {
  press(tab, if contest == :girls { "Girls’ knockout" } else { "Boys’ knockout" })
  tab.texts(css(".place:not(.open)")).sorted().join(" ")
}

pub fn play_out(tab: BrowserTab, winner: Str) {
  while tab.texts(css(".bout .given")) is [left, right] {
    press(tab, "Keep {if right == winner { right } else { left }}")
  }
}

// Plays a whole knockout, and goes back to the list.
pub fn win(tab: BrowserTab, contest: Contest, winner: Str) {
  _ = enter(tab, contest)
  play_out(tab, winner)
  press(tab, "Back to the list")
}

// In Settings

pub fn suggest(tab: BrowserTab, names: Str) {
  tab.click("Settings")
  tab.type("Names to suggest", names)
  press(tab, "Save")
}

pub fn set_surname(tab: BrowserTab, surname: Str) {
  tab.click("Settings")
  tab.type("Baby’s surname", surname)
  press(tab, "Save")
}

pub fn start_over(tab: BrowserTab) {
  for button in ["Settings", "Start over", "Erase everything"] { press(tab, button) }
}
