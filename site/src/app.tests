// The page as a whole. Each screen or feature has a file of its own beside this one, and they share
// the steps in playing.tests and saves.tests.
import test_tabs { css }
import ./playing { add_names, begin, copy_of, finish_round, pass_to_jo, press, resume }
import ./rules/samples { ballot_of }

with test_tabs

test "every screen fits a small phone, even with long names" {
  set_time_limit(120s)
  ballot = ballot_of(
    love: "Maximiliana-Wilhelmina Christopher Muhammad Clementine Ada Max Wren Leo Hugo Otto"
  )
  tab = resume(:second, "Annabellerosalindavictori", sam: ballot, jo: ballot)
  tab.resize(340, 640)
  for button in [
    "Add names", "My votes", "My taste", "Cards", "End turn", "We’re both here",
    "Girls’ knockout", "Back to the list", "Boys’ knockout",
  ] {
    press(tab, button)
    expect not tab.overflows_horizontally(css("main"))
  }
}

test "the longest names that the form takes fit a small phone, from hand-over to winner" {
  set_time_limit(120s)
  (sam, jo) = ("W".repeat(24), "M".repeat(24))
  tab = resume(:first, "Iris", sam: ballot_of(love: "Ada Wren"), jo: ballot_of(love: "Ada Wren"))
  tab.resize(340, 640)
  tab.click("Settings")
  for (field, text) in [
    ("Sam’s name", sam),
    ("Jo’s name", jo),
    ("Baby’s surname", "W".repeat(40)),
  ] {
    tab.type(field, text)
  }

  buttons: List<Text> = [
    "Save", "Add names", "Cards", "No", "Pass to {jo}", "I’m {jo}", "End turn", "We’re both here",
    "Girls’ knockout", "Keep Ada",
  ]

  for button in buttons {
    press(tab, button)
    expect not tab.overflows_horizontally(css("main"))
  }
}

test "random use never breaks the page" {
  set_time_limit(120s)
  ballot = ballot_of(love: "Ada Hugo Iris Wren")
  tab = resume(:second, "Sarah Leo", sam: ballot, jo: ballot)
  if each(false, true) { finish_round(tab) }
  tab.run_random_steps(40)
}

test "README.md’s first round plays as it says" {
  tab = begin()
  press(tab, "I’m Sam")
  add_names(tab, "Ada, Iris, Kathryn", "Add as love")
  add_names(tab, "Otto", "Add as veto")
  pass_to_jo(tab)
  add_names(tab, "Ada, Catherine, Otto", "Add as love")
  finish_round(tab)
  expect tab.texts(css("h1, .fresh .given")) == ["2 new names you both like", "Ada", "Kathryn"]
  expect tab.texts(css(".contests > div"))
    == ["Girls’ knockout", "There’s a boys’ knockout once you share two names for a boy or either."]
  for button in ["Girls’ knockout", "Keep Ada"] { press(tab, button) }
  expect copy_of(tab)
    == "For a girl: Ada Okafor\n\nGirls\nAda Okafor\nKathryn Okafor (or spelled Catherine)"
}
