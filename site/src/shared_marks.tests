// The word "Shared" in My votes, and the line that counts it.
import test_tabs { BrowserTab, css, wait }
import ./playing {
  add_names, begin, both_love, end_turn, finish_round, listed, marks, on_to_jos_votes, open_reveal,
  press, reload_turn, suggest, win,
}
import ./rules/samples { ballot_of }

with test_tabs

const one = "1 of these is on your shared list."
const two = "2 of these are on your shared list."
const three = "3 of these are on your shared list."

fn first_reveal() -> BrowserTab {
  open_reveal(
    ballot_of(love: "Ada Kathryn Iris", maybe: "Otto"),
    ballot_of(love: "Ada Otto Catherine", no: "Iris"),
  )
}

fn sams_votes_in_round_2() -> BrowserTab {
  tab = first_reveal()
  for button in ["Play round 2", "I’m Sam", "My votes"] { press(tab, button) }
  tab
}

test "each person's shared names are marked in their own spelling, and counted" {
  set_time_limit(120s)
  tab = sams_votes_in_round_2()
  expect tab.texts(css("td:first-child")) == ["Otto Shared", "Iris", "Kathryn Shared", "Ada Shared"]
  expect marks(tab) == [three, "Ada", "Kathryn", "Otto"]
  reload_turn(tab)
  press(tab, "My votes")
  expect marks(tab) == [three, "Ada", "Kathryn", "Otto"]

  on_to_jos_votes(tab)
  expect marks(tab) == [three, "Ada", "Catherine", "Otto"]
  tab.reload()
  for button in ["I’m Jo", "My votes"] { press(tab, button) }
  expect marks(tab) == [three, "Ada", "Catherine", "Otto"]
}

test "a no or a veto takes a mark away at once, and changing back restores it" {
  set_time_limit(120s)
  tab = sams_votes_in_round_2()
  tab.type("Vote on Otto", "No")
  expect marks(tab) == [two, "Ada", "Kathryn"]
  add_names(tab, "Catherine", "Add as veto")
  press(tab, "My votes")
  expect marks(tab) == [one, "Ada"]
  tab.type("Vote on Ada", "No")
  expect marks(tab).is_empty() and not tab.screen().contains("shared list")
  for name in ["Otto", "Catherine", "Ada"] { tab.type("Vote on {name}", "Maybe") }
  expect marks(tab) == [three, "Ada", "Catherine", "Otto"]
}

test "searching and sorting ignore the marks, and the count ignores a search" {
  set_time_limit(120s)
  tab = sams_votes_in_round_2()
  press(tab, "Name")
  expect tab.texts(css("td:first-child")) == ["Ada Shared", "Iris", "Kathryn Shared", "Otto Shared"]
  tab.type("Find a name or a vote", "Iris")
  wait(1s)
  expect tab.texts(css(".voted-name")) == ["Iris"] and marks(tab) == [three]
  tab.type("Find a name or a vote", "shared")
  wait(1s)
  expect tab.count(css(".voted-name")) == 0 and marks(tab) == [three]
}

test "a winner and a name that Settings leaves out are marked like any other" {
  set_time_limit(120s)
  tab = first_reveal()
  win(tab, :girls, "Ada")
  suggest(tab, "Girls’ names")
  for button in ["Play round 2", "I’m Sam", "My votes"] { press(tab, button) }
  expect marks(tab) == [three, "Ada", "Kathryn", "Otto"] and tab.count(css(".crown")) == 0
  for word in ["girl", "boy", "either"] { expect not tab.screen().lower_ascii().contains(word) }
}

test "a vetoed name loses the partner's mark at the reveal, and not before" {
  set_time_limit(120s)
  tab = sams_votes_in_round_2()
  tab.type("Vote on Otto", "Veto")
  on_to_jos_votes(tab)
  expect marks(tab) == [three, "Ada", "Catherine", "Otto"]
  finish_round(tab)
  expect listed(tab) == "Girls Ada Kathryn or Catherine"

  for button in ["Play round 3", "I’m Sam", "My votes"] { press(tab, button) }
  expect marks(tab) == [two, "Ada", "Kathryn"]

  // A mark now would tell Sam that Jo went on liking it in round 2.
  tab.type("Vote on Otto", "Love")
  expect marks(tab) == [two, "Ada", "Kathryn"]
  on_to_jos_votes(tab)
  expect marks(tab) == [two, "Ada", "Catherine"]
}

test "a match isn't marked until it's been revealed" {
  set_time_limit(120s)
  tab = begin()
  for person in ["Sam", "Jo"] {
    press(tab, "I’m {person}")
    add_names(tab, "Ada, Otto", "Add as love")
    press(tab, "My votes")
    expect tab.texts(css("h1, .voted-name")) == ["{person}’s turn", "Otto", "Ada"]
    expect not tab.screen().lower_ascii().contains("shared")
    end_turn(tab)
  }

  for button in ["We’re both here", "Play round 2", "I’m Sam", "My votes"] { press(tab, button) }
  expect marks(tab) == [two, "Ada", "Otto"]
}

test "Jo's marks are the same whatever Sam has said since the reveal" {
  set_time_limit(120s)
  tab = sams_votes_in_round_2()
  vote = each("Maybe", "No", "Veto")
  for name in ["Ada", "Iris"] { tab.type("Vote on {name}", vote) }
  on_to_jos_votes(tab)
  tab.type("Vote on Iris", "Love")
  expect marks(tab) == [three, "Ada", "Catherine", "Otto"]
}

test "the mark is read out with a name's vote too" {
  set_time_limit(120s)
  tab = sams_votes_in_round_2()
  id = tab.attribute("Vote on Otto", "aria-describedby") else panic("Otto is marked")
  expect tab.texts(css("td:has([id='{id}'])")) == ["Otto Shared"]
  expect tab.attribute("Vote on Iris", "aria-describedby") is none
}

test "on a small phone, a mark is whole and clear of its name, however long that is" {
  set_time_limit(120s)
  tab = both_love("Ada Kathryn Christopher {"W".repeat(24)}")
  tab.resize(320, 800)
  for button in ["Play round 2", "I’m Sam", "My votes"] { press(tab, button) }
  cells = tab.bounding_boxes(css("td:first-child"))
  (names, badges) = (tab.bounding_boxes(css(".voted-name")), tab.bounding_boxes(css(".shared")))
  expect badges.size == 4 and not tab.overflows_horizontally(css("main"))
  for at, badge in badges {
    cell = cells[at]
    expect badge.x + badge.width <= cell.x + cell.width and not badge.overlaps(names[at])
    expect badge.y + badge.height <= cell.y + cell.height and cell.height == cells[0].height
  }
}
