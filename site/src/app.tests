import test_tabs { css, open_tab }
import ./playing {
  add_names, begin, copy_of, finish_round, judge_all, pass_to_jo, press, resume, start_game,
  suggest,
}
import ./rules/names { find_starter }
import ./rules/samples { ballot_of }
import ./saves { reload_with, saved_in, slot, store }

with test_tabs

test "two names start a session, which outlasts a reload" {
  tab = begin()
  expect tab.is_visible("Over to Sam")
  tab.reload()
  expect tab.is_visible("Over to Sam") and tab.is_visible("No peeking, Jo. These votes are secret.")
}

test "the two people need names, and different ones" {
  tab = open_tab("/")
  start_game(tab, "Sam", "  ")
  expect tab.is_visible("Please give both of your names.")
  start_game(tab, "Sam", " sam")
  expect tab.is_visible("Use two different names, so that you can tell whose turn it is.")
}

test "a damaged save is explained" {
  tab = begin()
  reload_with(tab, "nonsense")
  expect tab.is_visible("The votes saved here couldn’t be read, so this is a fresh start.")
}

test "a fresh start replaces a damaged save, and keeps a copy of it" {
  store(open_tab("/"), "nonsense")
  tab = begin()
  tab.reload()
  expect tab.is_visible("Over to Sam")
  expect tab.stored(:local, "{slot}.unread") == "nonsense"
}

test "a new surname shows on the cards, and the votes are kept" {
  tab = resume(:first, "Ada Hugo")
  press(tab, "Love")
  for (surname, button) in [("Reed-Okafor", "Save"), ("Mistake", "Cancel")] {
    tab.click("Settings")
    tab.type("Baby’s surname", surname)
    tab.click(button)
  }

  expect tab.texts(css("h2")) == ["Hugo Reed-Okafor"] and tab.is_visible("1 of 2 done")
}

test "a change of names to suggest begins with the next turn" {
  tab = resume(:first, "Ada")
  suggest(tab, "Boys’ names")
  pass_to_jo(tab)
  seen = judge_all(tab, _ => "No")
  expect seen.count(name => find_starter(name)?.kind is some(:boy | :either)) == 12
}

test "starting over asks first, and then erases the votes" {
  tab = resume(:first, "Ada")
  for button in ["Love", "Settings", "Start over"] { press(tab, button) }
  tab.press("escape")
  expect saved_in(tab).contains("Ada")
  for button in ["Start over", "Erase everything"] { press(tab, button) }
  expect tab.is_visible("Who’s choosing?") and saved_in(tab) == "\{}"
}

test "every screen fits a small phone, even with long names" {
  set_time_limit(120s)
  ballot = ballot_of(
    love: "Maximiliana-Wilhelmina Christopher Muhammad Clementine Ada Max Wren Leo Hugo Otto"
  )
  tab = resume(:second, "Annabellerosalindavictori", sam: ballot, jo: ballot)
  tab.resize(340, 640)
  for button in [
    "Add names", "My votes", "My taste", "Cards", "End turn", "We’re both here",
    "Girls’ knockout", "Back to the list", "Boys’ knockout",
  ] {
    press(tab, button)
    expect not tab.overflows_horizontally(css("main"))
  }
}

test "the longest names that the form takes fit a small phone, from hand-over to winner" {
  set_time_limit(120s)
  (sam, jo) = ("W".repeat(24), "M".repeat(24))
  tab = resume(:first, "Iris", sam: ballot_of(love: "Ada Wren"), jo: ballot_of(love: "Ada Wren"))
  tab.resize(340, 640)
  tab.click("Settings")
  for (field, text) in [
    ("Sam’s name", sam),
    ("Jo’s name", jo),
    ("Baby’s surname", "W".repeat(40)),
  ] {
    tab.type(field, text)
  }

  buttons: List<Text> = [
    "Save", "Add names", "Cards", "No", "Pass to {jo}", "I’m {jo}", "End turn", "We’re both here",
    "Girls’ knockout", "Keep Ada",
  ]

  for button in buttons {
    press(tab, button)
    expect not tab.overflows_horizontally(css("main"))
  }
}

test "random use never breaks the page" {
  set_time_limit(120s)
  ballot = ballot_of(love: "Ada Hugo Iris Wren")
  tab = resume(:second, "Sarah Leo", sam: ballot, jo: ballot)
  if each(false, true) { finish_round(tab) }
  tab.run_random_steps(40)
}

test "README.md’s first round plays as it says" {
  tab = begin()
  press(tab, "I’m Sam")
  add_names(tab, "Ada, Iris, Kathryn", "Add as love")
  add_names(tab, "Otto", "Add as veto")
  pass_to_jo(tab)
  add_names(tab, "Ada, Catherine, Otto", "Add as love")
  finish_round(tab)
  expect tab.texts(css("h1, .fresh .given")) == ["2 new names you both like", "Ada", "Kathryn"]
  expect tab.texts(css(".contests > div"))
    == ["Girls’ knockout", "There’s a boys’ knockout once you share two names for a boy or either."]
  for button in ["Girls’ knockout", "Keep Ada"] { press(tab, button) }
  expect copy_of(tab)
    == "For a girl: Ada Okafor\n\nGirls\nAda Okafor\nKathryn Okafor (or spelled Catherine)"
}
