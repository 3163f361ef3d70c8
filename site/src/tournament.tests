import json
import test_tabs { BrowserTab, css, open_tab }
import ./app
import ./playing { finish_round, listed, open_reveal, pass_to_jo, play_out, play_round, press }
import ./rules/couple { Couple }
import ./rules/samples { ballot_of }
import ./rules/votes { Votes }

with test_tabs

fn share(names: Str) -> BrowserTab { open_reveal(ballot_of(love: names), ballot_of(maybe: names)) }

test "a knockout is played to a winner, and the bracket follows it" {
  tab = share("Ada Hugo Iris")
  press(tab, "Start the knockout")
  expect tab.is_visible("Semifinal · 1 of 2")
  expect tab.texts(css(".place")) == ["Ada", "Iris", "Hugo", "?", "?"]
  press(tab, "Keep Hugo")
  tab.reload()
  expect tab.is_visible("The final · 2 of 2")
  expect tab.texts(css(".playing > .branch > .place")) == ["Ada", "Hugo"]
  press(tab, "Keep Ada")
  expect tab.texts(css("h1")) == ["Ada Okafor"]
  expect tab.texts(css(".place")) == ["Ada", "Iris", "Hugo", "Hugo", "Ada"]
  expect tab.texts(css(".lost")) == ["Iris", "Hugo"]
  expect listed(tab) == "Girls Ada Iris Boys Hugo"
}

test "picks can be undone, all the way back to the list" {
  tab = share("Ada Hugo")
  for button in ["Start the knockout", "Keep Ada", "Undo", "Keep Hugo"] { press(tab, button) }
  expect tab.texts(css("h1")) == ["Hugo Okafor"]
  press(tab, "Undo")
  expect tab.is_disabled("Undo")
  press(tab, "Back to the list")
  expect tab.is_visible("2 new names you both like")
}

test "the coin says what it chose, and the winner wears the crown in the next round" {
  tab = share("Ada Iris")
  press(tab, "Start the knockout")
  press(tab, "Can’t agree? Toss a coin")
  winner = tab.texts(css("h1 .given"))[0]
  expect tab.is_visible("The coin chose {winner}.")
  for button in ["Play round 2", "I’m Sam"] { press(tab, button) }
  pass_to_jo(tab)
  finish_round(tab)
  expect tab.texts(css(".short-list li"))[0] == winner
  expect tab.count(css(`.short-list li:first-child [aria-label="Won the last knockout"]`)) == 1
}

test "a knockout needs two names" {
  tab = share("Ada")
  expect tab.is_visible("There’s a knockout once you share two names.")
  expect not tab.is_visible("Start the knockout")
}

test "a long list still makes a short knockout, which can be skipped" {
  tab = share("Ada Eve Ida Ivy Kai Leo Max Mia Uma Zoe")
  expect tab.is_visible(
    "8 of your 10 names go in: the last winner, then names that have never played in a finished "
      + "knockout, then the rest. In each group, those you both love go first."
  )

  press(tab, "Start the knockout")
  expect tab.is_visible("Quarterfinal · 1 of 7")
  press(tab, "Skip to round 2")
  expect tab.is_visible("Over to Sam") and tab.is_visible("Round 2")
}

// Starts the knockout, and returns its names in alphabetical order.
fn enter(tab: BrowserTab) -> Text {
  press(tab, "Start the knockout")
  tab.texts(css(".place:not(.open)")).sorted().join(" ")
}

const ten_names = "Ada Eve Ida Ivy Kai Leo Max Mia Uma Zoe"

test "the names that one knockout left out play in the next" {
  tab = open_reveal(ballot_of(love: ten_names), ballot_of(love: ten_names))
  expect enter(tab) == "Ada Eve Ida Ivy Kai Leo Max Mia"
  play_out(tab, "Mia")
  if each(true, false) { tab.reload() }
  press(tab, "Play round 2")
  tab.reload()
  play_round(tab)
  expect listed(tab) == "Girls Mia Ada Eve Ida Ivy Uma Zoe Boys Leo Max Either Kai"
  expect enter(tab) == "Ada Eve Ida Ivy Kai Mia Uma Zoe"
}

test "a knockout that's left for the list with a winner counts at once" {
  tab = open_reveal(ballot_of(love: ten_names), ballot_of(love: ten_names))
  expect enter(tab) == "Ada Eve Ida Ivy Kai Leo Max Mia"
  play_out(tab, "Mia")
  press(tab, "Back to the list")
  expect enter(tab) == "Ada Eve Ida Ivy Kai Mia Uma Zoe"
}

test "a knockout doesn't count if it has no winner when it's left" {
  tab = open_reveal(ballot_of(love: ten_names), ballot_of(love: ten_names))
  entrants = enter(tab)
  if each(true, false) {
    press(tab, "Keep Mia")
  } else {
    play_out(tab, "Mia")
    press(tab, "Undo")
  }

  if each(true, false) {
    press(tab, "Back to the list")
  } else {
    press(tab, "Skip to round 2")
    play_round(tab)
  }

  expect enter(tab) == entrants
}

test "a maybe that hasn't played goes in before a love that has, though it isn't new" {
  ballot = ballot_of(love: "Ada Eve Ida Ivy Kai Leo Max Mia", maybe: "Hugo")
  tab = open_reveal(ballot, ballot)
  expect enter(tab) == "Ada Eve Ida Ivy Kai Leo Max Mia"
  play_out(tab, "Mia")
  press(tab, "Play round 2")
  play_round(tab, maybe: "Wren")
  expect tab.texts(css(".fresh .given")) == ["Wren"]
  expect enter(tab) == "Ada Eve Hugo Ida Ivy Kai Mia Wren"
}

test "a save that doesn't say who has played opens, with its winner and no knockout counted" {
  ballot = ballot_of(love: ten_names)
  saved = json.fill(
    `{"session": {"couple": ?, "round": 2, "votes": ?, "stage": "together", "revealed": ?, "favorite": "Zoe"}}`,
    Couple { first: "Sam", second: "Jo", surname: "Okafor", pool: :everything },
    Votes { first: ballot, second: ballot },
    ballot.keys(),
  )

  tab = open_tab("/")
  tab.store(:local, "names-we-both-like", saved)
  tab.reload()
  press(tab, "We’re both here")
  expect enter(tab) == "Ada Eve Ida Ivy Kai Leo Max Zoe"
}
