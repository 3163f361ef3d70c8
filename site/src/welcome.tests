// The welcome screen, where a game begins.
import test_tabs { open_tab }
import ./playing { begin, start_game }
import ./saves { reload_with, slot, store }

with test_tabs

test "two names start a session, which outlasts a reload" {
  tab = begin()
  expect tab.is_visible("Over to Sam")
  tab.reload()
  expect tab.is_visible("Over to Sam") and tab.is_visible("No peeking, Jo. These votes are secret.")
}

test "the two people need names, and different ones" {
  tab = open_tab("/")
  start_game(tab, "Sam", "  ")
  expect tab.is_visible("Please give both of your names.")
  start_game(tab, "Sam", " sam")
  expect tab.is_visible("Use two different names, so that you can tell whose turn it is.")
}

test "a damaged save is explained" {
  tab = begin()
  reload_with(tab, "nonsense")
  expect tab.is_visible("The votes saved here couldn’t be read, so this is a fresh start.")
}

test "a fresh start replaces a damaged save, and keeps a copy of it" {
  store(open_tab("/"), "nonsense")
  tab = begin()
  tab.reload()
  expect tab.is_visible("Over to Sam")
  expect tab.stored(:local, "{slot}.unread") == "nonsense"
}
