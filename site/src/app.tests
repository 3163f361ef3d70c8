import test_tabs { css, open_tab, role }
import ./playing { begin }

with test_tabs

test "two names start a session, which outlasts a reload" {
  tab = begin()
  expect tab.is_visible("Over to Sam")
  tab.reload()
  expect tab.is_visible("Over to Sam") and tab.is_visible("No peeking, Jo. These votes are secret.")
}

test "the two people need names, and different ones" {
  tab = open_tab("/")
  tab.type("Who goes first", "Sam")
  tab.type("Who goes second", "  ")
  tab.click("Start the first round")
  expect tab.is_visible("Please give both of your names.")
  tab.type("Who goes second", " sam")
  tab.click("Start the first round")
  expect tab.is_visible("Use two different names, so that you can tell whose turn it is.")
}

test "a damaged save is explained" {
  tab = begin()
  tab.store(:local, "names-we-both-like", "nonsense")
  tab.reload()
  expect tab.is_visible("The votes saved here couldn’t be read, so this is a fresh start.")
}
