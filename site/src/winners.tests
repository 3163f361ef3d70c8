// Each knockout's winner: its crown, when it's shown, and where its screen leads.
import test_tabs { BrowserTab, css }
import ./playing {
  both_love, copy_of, enter, finish_round, listed, pass_to_jo, play_out, play_round, press,
  set_kind, suggest, win, winners,
}

with test_tabs

test "winners lead their groups, and a new winner takes only its own knockout's crown" {
  tab = both_love("Ada Iris Otto Hugo Kai Wren")
  win(tab, :girls, "Wren")
  win(tab, :boys, "Hugo")
  press(tab, "Play round 2")
  play_round(tab)
  expect listed(tab) == "Girls Ada Iris Boys Hugo Otto Either Wren Kai"
  press(tab, "Girls’ knockout")
  play_out(tab, "Iris")
  expect listed(tab) == "Girls Iris Ada Boys Hugo Otto Either Kai Wren"
  expect tab.count(css(".short-list .crown")) == 2
}

// Plays from Sam's curtain to the reveal.
fn sam_votes_on_wren(tab: BrowserTab, vote: Str) {
  press(tab, "I’m Sam")
  tab.click("My votes")
  expect not tab.screen().contains("For a") and tab.count(css(".crown")) == 0
  tab.type("Vote on Wren", vote)
  pass_to_jo(tab)
  finish_round(tab)
}

test "a winner is shown only while it's shared and its kind fits, and again once it does" {
  set_time_limit(120s)
  tab = both_love("Ada Otto Wren")
  win(tab, :girls, "Wren")
  win(tab, :boys, "Wren")
  set_kind(tab, "Wren", "For a girl")
  expect winners(tab) == ["For a girl: Wren Okafor"]

  press(tab, "Play round 2")
  sam_votes_on_wren(tab, "Veto")
  expect not tab.screen().contains("Wren") and tab.count(css(".winners, .crown")) == 0
  expect copy_of(tab) == "Girls\nAda Okafor\n\nBoys\nOtto Okafor"

  for button in ["Dismiss", "Play round 3"] { press(tab, button) }
  sam_votes_on_wren(tab, "Love")
  expect tab.texts(css(".kind")) == ["For a girl"] and winners(tab) == ["For a girl: Wren Okafor"]
  set_kind(tab, "Wren", "For either")
  expect winners(tab) == ["For a girl: Wren Okafor", "For a boy: Wren Okafor"]
}

test "once they know, the other knockout and its winner are hidden, and nothing is lost" {
  tab = both_love("Ada Iris Otto Hugo")
  win(tab, :boys, "Otto")
  suggest(tab, "Girls’ names")
  expect tab.texts(css(".contests > div")) == ["Girls’ knockout"]
  expect tab.texts(css(".fresh .given")) == ["Ada", "Iris", "Otto", "Hugo"]
  expect tab.count(css(".winners, .crown")) == 0
  expect copy_of(tab) == "Girls\nAda Okafor\nIris Okafor\n\nBoys\nOtto Okafor\nHugo Okafor"
  expect enter(tab, :girls) == "Ada Iris"
  press(tab, "Back to the list")
  suggest(tab, "All names")
  expect winners(tab) == ["For a boy: Otto Okafor"]
}

test "a knockout that's hidden while it's under way can be played out, and counts" {
  tab = both_love("Ada Iris Otto")
  press(tab, "Girls’ knockout")
  suggest(tab, "Boys’ names")
  press(tab, "Keep Iris")
  expect tab.texts(css("h1")) == ["Iris Okafor"] and listed(tab) == "Girls Ada Iris Boys Otto"
  expect copy_of(tab) == "Girls\nAda Okafor\nIris Okafor\n\nBoys\nOtto Okafor"
  press(tab, "Back to the list")
  expect winners(tab).is_empty() and tab.count(css(".hint")) == 1
  suggest(tab, "Girls’ names")
  expect winners(tab) == ["For a girl: Iris Okafor"] and tab.count(css(".hint")) == 0
}

fn bold_buttons(tab: BrowserTab) -> List<Text> { tab.texts(css("main button.primary")) }

test "a winner's screen leads back to the list until the other knockout has a winner" {
  tab = both_love("Ada Iris Otto Hugo")
  girls_and_boys = [("Girls’ knockout", "Keep Ada"), ("Boys’ knockout", "Keep Otto")]
  first = each(0, 1)
  for (at, bold) in [(first, "Back to the list"), (1 - first, "Play round 2")] {
    (knockout, choice) = girls_and_boys[at]
    for button in [knockout, choice] { press(tab, button) }
    expect bold_buttons(tab) == [bold]
    press(tab, "Back to the list")
  }
}

test "a winner's screen leads to the next round if the list wouldn't offer the other knockout" {
  (names, setting, bold) = each(
    ("Ada Iris Otto Hugo", "Girls’ names", "Play round 2"),
    ("Ada Iris", "All names", "Play round 2"),
    ("Ada Iris Otto", "All names", "Play round 2"),
    ("Ada Otto Wren", "All names", "Back to the list"),
    ("Ada Iris Otto Hugo", "Boys’ names", "Back to the list"),
  )

  tab = both_love(names)
  for button in ["Girls’ knockout", "Keep Ada"] { press(tab, button) }
  suggest(tab, setting)
  expect bold_buttons(tab) == [bold]
}

test "the other knockout is waiting again once its winner no longer fits" {
  tab = both_love("Ada Otto Hugo Wren")
  win(tab, :boys, "Wren")
  set_kind(tab, "Wren", "For a girl")
  for button in ["Girls’ knockout", "Keep Ada"] { press(tab, button) }
  expect bold_buttons(tab) == ["Back to the list"]
}
