// The cards of a turn, and their buttons. Swipes and keys are in gestures.tests.
import test_tabs { css, wait }
import ./playing { begin, judge_all, pass_to_jo, press, resume, top_card }

with test_tabs

test "a turn is twelve different names, each with the surname, and then a hand-over" {
  tab = begin()
  press(tab, "I’m Sam")
  var seen = Set<Text>()
  for done in 0..12 {
    expect tab.is_visible("{done} of 12 done") and tab.count(css(".beads .done")) == done
    expect tab.texts(css(".name-card h2")) == ["{top_card(tab)} Okafor"]
    seen.add(top_card(tab))
    press(tab, "No")
  }

  expect seen.size == 12 and tab.is_disabled("Love")
  press(tab, "Pass to Jo")
  expect tab.is_visible("Over to Jo")
}

test "a name's spellings share one card" {
  tab = resume(:first, "Catherine Hugo")
  expect tab.texts(css(".spellings button")) == ["Catherine", "Katherine", "Kathryn"]
  tab.click("Kathryn")
  expect top_card(tab) == "Kathryn"
  expect tab.texts(css(".spellings button")) == ["Catherine", "Katherine", "Kathryn"]
  press(tab, "Love")
  expect top_card(tab) == "Hugo" and tab.count(css(".spellings button")) == 0
}

test "a spelling that's been chosen waits behind the curtain" {
  tab = resume(:first, "Catherine Hugo")
  for button in ["Kathryn", "Hide", "I’m Sam"] { press(tab, button) }
  expect top_card(tab) == "Kathryn"
}

test "a card is just as it was left, after any look at something else" {
  set_time_limit(120s)

  // The second is a partner's own spelling, which isn't on the starter list.
  tab = resume(:first, "{each("Catherine", "Kathrin")} Hugo")
  tab.click("Kathryn")
  before = tab.screen()
  for (away, back) in [
    ("Hide", "I’m Sam"), ("Add names", "Cards"), ("My votes", "Cards"), ("My taste", "Cards"),
    ("Settings", "Cancel"), ("Love", "Undo"),
  ] {
    for button in [away, back] { press(tab, button) }
    expect tab.screen() == before
  }
}

test "a spelling that Sam chose isn't left on Jo's card" {
  tab = resume(:first, "Catherine")
  for button in ["Kathryn", "Love"] { press(tab, button) }
  pass_to_jo(tab)
  expect judge_all(tab, _ => "No").has("Catherine")
}

test "a double tap neither votes twice nor lifts the partner's curtain" {
  tab = resume(:first, "Ada Hugo Iris")
  tab.double_click("Love")
  wait(1s)
  expect top_card(tab) == "Hugo"
  tab.click("End turn")
  tab.click("I’m Jo")
  expect tab.is_visible("Over to Jo")
}

test "a turn with nothing left to deal says so, and can be passed on" {
  tab = resume(:first, "")
  expect tab.is_visible("There are no names left to deal") and tab.is_enabled("Pass to Jo")
}

test "a card shows no meaning, origin or kind" {
  tab = resume(:first, "Ada")
  expect tab.texts(css(".name-card > *")) == ["Ada Okafor"]
}

test "a card remarks on how the name goes with the surname" {
  tab = resume(:first, "Otto Ada")
  expect tab.texts(css(".remark")) == ["Matching initials: O.O."]
  press(tab, "No")
  expect tab.count(css(".remark")) == 0
}
