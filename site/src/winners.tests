import test_tabs { BrowserTab, css }
import ./playing {
  both_love, copy_of, enter, finish_round, listed, open_reveal, pass_to_jo, play_out, play_round,
  press, set_kind, suggest, win, winners,
}
import ./rules/samples { ballot_of }

with test_tabs

test "the copy begins with the winners, and is the same from a winner's screen" {
  tab = open_reveal(ballot_of(love: "Kathryn Otto Wren"), ballot_of(love: "Catherine Otto Wren"))
  expected = """
    For a girl: Kathryn Okafor (or spelled Catherine)
    For a boy: Wren Okafor

    Girls
    Kathryn Okafor (or spelled Catherine)

    Boys
    Otto Okafor

    Either
    Wren Okafor
    """

  win(tab, :girls, "Kathryn")
  press(tab, "Boys’ knockout")
  play_out(tab, "Wren")
  if each(false, true) {
    press(tab, "Back to the list")
    expect tab.texts(css(".winners p, .winners .detail"))
      == ["For a girl: Kathryn Okafor", "or spelled Catherine", "For a boy: Wren Okafor"]
    expect tab.texts(css(".fresh .crown + .full-name")) == ["Kathryn Okafor", "Wren Okafor"]
  }

  expect copy_of(tab) == expected and tab.is_visible("Copied 3 names.")
}

test "winners lead their groups, and a new winner takes only its own knockout's crown" {
  tab = both_love("Ada Iris Otto Hugo Kai Wren")
  win(tab, :girls, "Wren")
  win(tab, :boys, "Hugo")
  press(tab, "Play round 2")
  play_round(tab)
  expect listed(tab) == "Girls Ada Iris Boys Hugo Otto Either Wren Kai"
  press(tab, "Girls’ knockout")
  play_out(tab, "Iris")
  expect listed(tab) == "Girls Iris Ada Boys Hugo Otto Either Kai Wren"
  expect tab.count(css(".short-list .crown")) == 2
}

test "a win among the boys gives no place among the girls, and doesn't count as playing there" {
  ballot = ballot_of(love: "Ada Eve Ida Iris Ivy Lily Mia Uma Zoe", maybe: "Wren Otto")
  tab = open_reveal(ballot, ballot)
  win(tab, :boys, "Wren")
  expect enter(tab, :girls) == "Ada Eve Ida Iris Ivy Lily Mia Uma"
  play_out(tab, "Uma")
  if each(false, true) {
    for button in ["Undo", "Back to the list"] { press(tab, button) }
    expect winners(tab) == ["For a boy: Wren Okafor"]
    expect enter(tab, :girls) == "Ada Eve Ida Iris Ivy Lily Mia Uma"
  } else {
    press(tab, "Back to the list")
    expect winners(tab) == ["For a girl: Uma Okafor", "For a boy: Wren Okafor"]
    expect enter(tab, :girls) == "Ada Eve Ida Iris Ivy Uma Wren Zoe"
  }
}

// Plays from Sam's curtain to the reveal.
fn sam_votes_on_wren(tab: BrowserTab, vote: Str) {
  press(tab, "I’m Sam")
  tab.click("My votes")
  expect not tab.screen().contains("For a") and tab.count(css(".crown")) == 0
  tab.type("Vote on Wren", vote)
  pass_to_jo(tab)
  finish_round(tab)
}

test "a winner is shown only while it's shared and its kind fits, and again once it does" {
  set_time_limit(120s)
  tab = both_love("Ada Otto Wren")
  win(tab, :girls, "Wren")
  win(tab, :boys, "Wren")
  set_kind(tab, "Wren", "For a girl")
  expect winners(tab) == ["For a girl: Wren Okafor"]

  press(tab, "Play round 2")
  sam_votes_on_wren(tab, "Veto")
  expect not tab.screen().contains("Wren") and tab.count(css(".winners, .crown")) == 0
  expect copy_of(tab) == "Girls\nAda Okafor\n\nBoys\nOtto Okafor"

  for button in ["Dismiss", "Play round 3"] { press(tab, button) }
  sam_votes_on_wren(tab, "Love")
  expect tab.texts(css(".kind")) == ["For a girl"] and winners(tab) == ["For a girl: Wren Okafor"]
  set_kind(tab, "Wren", "For either")
  expect winners(tab) == ["For a girl: Wren Okafor", "For a boy: Wren Okafor"]
}

test "once they know, the other knockout and its winner are hidden, and nothing is lost" {
  tab = both_love("Ada Iris Otto Hugo")
  win(tab, :boys, "Otto")
  suggest(tab, "Girls’ names")
  expect tab.texts(css(".contests > div")) == ["Girls’ knockout"]
  expect tab.texts(css(".fresh .given")) == ["Ada", "Iris", "Otto", "Hugo"]
  expect tab.count(css(".winners, .crown")) == 0
  expect copy_of(tab) == "Girls\nAda Okafor\nIris Okafor\n\nBoys\nOtto Okafor\nHugo Okafor"
  expect enter(tab, :girls) == "Ada Iris"
  press(tab, "Back to the list")
  suggest(tab, "All names")
  expect winners(tab) == ["For a boy: Otto Okafor"]
}

test "a knockout that's hidden while it's under way can be played out, and counts" {
  tab = both_love("Ada Iris Otto")
  press(tab, "Girls’ knockout")
  suggest(tab, "Boys’ names")
  press(tab, "Keep Iris")
  expect tab.texts(css("h1")) == ["Iris Okafor"] and listed(tab) == "Girls Ada Iris Boys Otto"
  expect copy_of(tab) == "Girls\nAda Okafor\nIris Okafor\n\nBoys\nOtto Okafor"
  press(tab, "Back to the list")
  expect winners(tab).is_empty() and tab.count(css(".hint")) == 1
  suggest(tab, "Girls’ names")
  expect winners(tab) == ["For a girl: Iris Okafor"] and tab.count(css(".hint")) == 0
}
