import test_tabs { css, open_tab, wait }
import ./playing { begin, judge_all, pass_to_jo, press, resume, top_card }

with test_tabs

test "a turn is twelve different names, each with the surname, and then a hand-over" {
  tab = begin()
  press(tab, "I’m Sam")
  var seen = Set<Text>()
  for done in 0..12 {
    expect tab.is_visible("{done} of 12 done") and tab.count(css(".beads .done")) == done
    expect tab.texts(css(".name-card h2")) == ["{top_card(tab)} Okafor"]
    seen.add(top_card(tab))
    press(tab, "No")
  }

  expect seen.size == 12 and tab.is_disabled("Love")
  press(tab, "Pass to Jo")
  expect tab.is_visible("Over to Jo")
}

test "Undo brings the cards back in order" {
  tab = resume(:first, "Ada Hugo")
  expect tab.is_disabled("Undo")
  press(tab, "Veto")
  press(tab, "Love")
  press(tab, "Undo")
  expect top_card(tab) == "Hugo"
  press(tab, "Undo")
  expect top_card(tab) == "Ada" and tab.is_visible("0 of 2 done")
}

test "a name's spellings share one card" {
  tab = resume(:first, "Catherine Hugo")
  expect tab.texts(css(".spellings button")) == ["Catherine", "Katherine", "Kathryn"]
  tab.click("Kathryn")
  expect top_card(tab) == "Kathryn"
  expect tab.texts(css(".spellings button")) == ["Catherine", "Katherine", "Kathryn"]
  press(tab, "Love")
  expect top_card(tab) == "Hugo" and tab.count(css(".spellings button")) == 0
}

test "a spelling that's been chosen waits behind the curtain" {
  tab = resume(:first, "Catherine Hugo")
  for button in ["Kathryn", "Hide", "I’m Sam"] { press(tab, button) }
  expect top_card(tab) == "Kathryn"
}

test "a card is just as it was left, after any look at something else" {
  set_time_limit(120s)

  // The second is a partner's own spelling, which isn't on the starter list.
  tab = resume(:first, "{each("Catherine", "Kathrin")} Hugo")
  tab.click("Kathryn")
  before = tab.screen()
  for (away, back) in [
    ("Hide", "I’m Sam"), ("Add names", "Cards"), ("My votes", "Cards"), ("My taste", "Cards"),
    ("Settings", "Cancel"), ("Love", "Undo"),
  ] {
    for button in [away, back] { press(tab, button) }
    expect tab.screen() == before
  }
}

test "a spelling that Sam chose isn't left on Jo's card" {
  tab = resume(:first, "Catherine")
  for button in ["Kathryn", "Love"] { press(tab, button) }
  pass_to_jo(tab)
  expect judge_all(tab, _ => "No").has("Catherine")
}

test "a double tap neither votes twice nor lifts the partner's curtain" {
  tab = resume(:first, "Ada Hugo Iris")
  tab.double_click("Love")
  wait(1s)
  expect top_card(tab) == "Hugo"
  tab.click("End turn")
  tab.click("I’m Jo")
  expect tab.is_visible("Over to Jo")
}

test "the curtain falls on Hide, on a reload and when the device is put away" {
  tab = resume(:second, "Ada Hugo")
  press(tab, "Love")
  match each(0..3) {
    0 => tab.click("Hide")
    1 => tab.reload()
    else => {
      tab.hide()
      tab.show()
    }
  }

  expect tab.is_visible("Over to Jo") and not tab.screen().contains("Hugo")
  press(tab, "I’m Jo")
  expect top_card(tab) == "Hugo"
}

test "a turn that was left open in another tab is covered when it ends" {
  forgotten = resume(:first, "Ada Hugo")
  tab = open_tab("/")
  press(tab, "I’m Sam")
  press(tab, "End turn")
  expect forgotten.is_visible("Over to Jo")
}

test "a turn with nothing left to deal says so, and can be passed on" {
  tab = resume(:first, "")
  expect tab.is_visible("There are no names left to deal") and tab.is_enabled("Pass to Jo")
}

test "a card remarks on how the name goes with the surname" {
  tab = resume(:first, "Otto Ada")
  expect tab.texts(css(".remark")) == ["Matching initials: O.O."]
  press(tab, "No")
  expect tab.count(css(".remark")) == 0
}

test "a turn can go back and forth between two tabs, and the idle one is covered" {
  one = resume(:first, "Ada Hugo Iris")
  other = open_tab("/")
  press(other, "I’m Sam")
  press(other, "Love")
  expect one.is_visible("Over to Sam")
  press(one, "I’m Sam")
  press(one, "No")
  expect top_card(one) == "Iris" and other.is_visible("Over to Sam")
}
