// When a save fails, play goes on in the tab's memory, and a reload loses it.
import test_tabs { css, role }
import ./app
import ./playing { add_names, press, resume }

with test_tabs

test "a list that couldn't be stored isn't called saved" {
  tab = resume(:first, "Ada")
  tab.set_storage_full(true)
  add_names(tab, "Tycho", "Add as veto")
  expect tab.texts(css("main [role=status]")) == ["Added as “Veto”, but not saved: Tycho"]
}

test "Jo is warned that votes aren't being saved, whatever Sam did with the warning" {
  tab = resume(:first, "Ada Hugo")
  tab.set_storage_full(true)
  press(tab, "Veto")
  if tab.is_visible("Dismiss") { press(tab, "Dismiss") }
  for button in ["End turn", "I’m Jo", "Veto"] { press(tab, button) }
  expect tab.screen().contains("be saved on this device")
}
