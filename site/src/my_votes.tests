// Reading and changing one's own votes. The word "Shared" is in shared_marks.tests.
import test_tabs { css, wait }
import ./playing {
  add_names, both_love, change_vote, finish_round, judge_all, my_votes, pass_to_jo, press, resume,
}
import ./rules/samples { ballot_of }
import ./rules/votes { Ballot }

with test_tabs

test "a person's own votes are listed, latest first, and can be searched" {
  tab = resume(:second, "Ada Hugo Iris", sam: ballot_of(love: "Otto Hugo"))
  tab.click("My votes")
  expect tab.is_visible("0 votes so far")
  tab.click("Cards")
  for vote in ["Maybe", "Veto", "No"] { press(tab, vote) }
  expect my_votes(tab) == ["Iris: no", "Hugo: veto", "Ada: maybe"]
  tab.click("My votes")
  expect tab.is_visible("3 votes so far")
  tab.type("Find a name or a vote", "veto")
  wait(1s)
  expect tab.texts(css(".voted-name")) == ["Hugo"]
}

test "a vetoed name returns when its vetoer relents" {
  tab = resume(:first, "", sam: ballot_of(veto: "Otto"))
  change_vote(tab, "Otto", "Maybe")
  pass_to_jo(tab)
  expect judge_all(tab, _ => "Love").has("Otto")
  finish_round(tab)
  expect tab.texts(css(".fresh .given")) == ["Otto"]
}

test "changing a vote changes it for the name, whichever spelling it was cast on" {
  tab = resume(
    :second,
    "",
    sam: ballot_of(love: "Catherine Marigold"),
    jo: ballot_of(love: "Kathryn", veto: "Marygold"),
  )
  change_vote(tab, "Kathryn", "Veto")
  change_vote(tab, "Marygold", "Maybe")
  expect tab.is_visible("2 votes so far")
  finish_round(tab)
  expect tab.texts(css(".fresh .given")) == ["Marigold"]
}

test "a veto removes even the knockout's winner, and the partner can't add it back" {
  tab = both_love("Leo Otto")
  for button in ["Boys’ knockout", "Keep Otto", "Play round 2", "I’m Sam"] { press(tab, button) }

  change_vote(tab, "Otto", "Veto")
  pass_to_jo(tab)
  add_names(tab, "Oto", "Add as love")
  finish_round(tab)
  expect tab.texts(css(".short-list li")) == ["Leo"] and not tab.screen().contains("Ot")
}

// Every screen of Jo's turn, with two cards judged, a name added, and both cards taken back.
fn what_jo_sees(sam: Ballot) -> List<Text> {
  tab = resume(:second, "Catherine Hugo", sam: sam)
  var screens: List<Text> = [tab.screen()]
  _ = judge_all(tab, _ => "Love")
  add_names(tab, "Marigold", "Add as love")
  screens.push(tab.screen())
  for part in tab.texts(css("[role=tab]")) {
    tab.click(part)
    screens.push(tab.screen())
  }

  tab.click("Cards")
  for _ in 0..2 {
    press(tab, "Undo")
    screens.push(tab.screen())
  }

  tab.close()
  screens
}

test "Jo's turn looks the same however Sam has voted" {
  set_time_limit(120s)
  names = "Kathryn Hugo Marygold Otto"
  without_votes = what_jo_sees(Map())

  // The two cards can't be vetoed, since a session that had dealt a vetoed name wouldn't load.
  for sam in [ballot_of(love: names), ballot_of(no: names), ballot_of(veto: "Marygold Otto")] {
    expect what_jo_sees(sam) == without_votes
  }
}
