// The names that a reveal shows, and how they are laid out.
import test_tabs { css, wait }
import ./playing {
  both_love, copy_of, finish_round, judge_all, listed, open_reveal, pass_to_jo, play_out,
  play_round, press, resume, win,
}
import ./rules/samples { ballot_of }

with test_tabs

test "a round reveals just what both liked, and Jo never meets Sam's veto" {
  tab = resume(:first, "Catherine Hugo Iris Leo Otto")
  tab.click("Kathryn")
  for vote in ["Love", "Maybe", "Love", "No", "Veto"] { press(tab, vote) }
  pass_to_jo(tab)
  seen = judge_all(tab, name => if name == "Iris" { "No" } else { "Love" })
  expect seen.has("Iris") and not seen.has("Otto")

  press(tab, "Finish the round")
  expect not tab.screen().contains("Hugo")
  press(tab, "We’re both here")
  expect tab.texts(css("h1")) == ["2 new names you both like"]
  expect tab.texts(css(".fresh li:first-child .front > *"))
    == ["Kathryn Okafor", "or spelled Catherine", "Greek · pure", "You both love it", "For a girl"]
  expect tab.texts(css(".fresh li:last-child .front > *"))
    == ["Hugo Okafor", "Germanic · mind and spirit", "For a boy"]
}

test "a match is new only once, and the whole list can be copied" {
  tab = open_reveal(ballot_of(love: "Ada"), ballot_of(maybe: "Ada Wren"))
  expect tab.texts(css("h1")) == ["1 new name you both like"]
  press(tab, "Play round 2")
  press(tab, "I’m Sam")
  _ = judge_all(tab, name => if name == "Wren" { "Maybe" } else { "No" })
  pass_to_jo(tab)
  finish_round(tab)
  expect tab.texts(css(".fresh .given")) == ["Wren"] and tab.texts(css(".short-list li")) == ["Ada"]
  expect copy_of(tab) == "Girls\nAda Okafor\n\nEither\nWren Okafor"
  expect tab.is_visible("Copied 2 names.")
}

test "a round with no match can still find common ground" {
  tab = open_reveal(
    ballot_of(love: "Hugo Milo", no: "Benjamin Sebastian"),
    ballot_of(love: "Santiago Mateo", no: "Ada Nora"),
  )

  expect tab.texts(css("h1")) == ["No new matches this round"]
  expect tab.texts(css(".common-ground")) == ["You both lean toward names ending in -o."]
}

test "earlier names are grouped by kind, with those that both love first in each group" {
  tab = open_reveal(
    ballot_of(love: "Wren Otto Ada Marigold Hugo Iris"),
    ballot_of(love: "Marigold Iris", maybe: "Wren Otto Ada Hugo"),
  )

  press(tab, "Play round 2")
  play_round(tab)
  expect listed(tab) == "Girls Iris Ada Boys Otto Hugo Either Marigold Wren"
}

test "names that are side by side are at the same height, whatever else their cards have" {
  set_time_limit(120s)
  tab = open_reveal(
    ballot_of(love: "Kathryn Otto", maybe: "Ada Alexandrianna"),
    ballot_of(love: "Catherine Otto Ada Alexandrianna"),
  )

  tab.resize(360, 740)
  for crowns in [0, 1] {
    if crowns == 1 { win(tab, :girls, "Kathryn") }
    wait(3s)
    expect tab.texts(css(".fresh .given")) == ["Kathryn", "Otto", "Ada", "Alexandrianna"]
    expect tab.count(css(".fresh .crown")) == crowns
    for row in tab.bounding_boxes(css(".fresh .given")).chunks(2) {
      expect row[0].y == row[1].y and row[0].height == row[1].height
    }
  }

  expect not tab.bounding_box(css(".fresh .crown")).overlaps(tab.bounding_boxes(css(".given"))[0])
}

test "a long reveal fits a small phone, and the screens on either side of it open at their tops" {
  set_time_limit(120s)
  longest = "W" + "w".repeat(23)
  tab = both_love("{longest} Ada Eve Ida Ivy Kai Leo Max Mia Uma Wren Zoe")
  tab.resize(340, each(640, 800))
  press(tab, "Girls’ knockout")
  expect tab.bounding_box(css(".contest")).y >= 0
  play_out(tab, longest)
  press(tab, "Back to the list")
  expect tab.bounding_box(css(".winners")).y >= 0 and not tab.overflows_horizontally(css("main"))
  press(tab, "Play round 2")
  play_round(tab)
  expect not tab.overflows_horizontally(css("main"))
}
