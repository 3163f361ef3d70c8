// When a save fails, play goes on in the tab's memory, and a reload loses it.
import test_tabs { css, role }
import ./playing { add_names, press, resume }
import ./rules/samples { ballot_of }
import ./saves { saved_in, store }

with test_tabs

test "a list that couldn't be stored isn't called saved" {
  tab = resume(:first, "Ada")
  tab.set_storage_full(true)
  add_names(tab, "Tycho", "Add as veto")
  expect tab.texts(css("main [role=status]")) == ["Added as “Veto”, but not saved: Tycho"]
}

test "Jo is warned that votes aren't being saved, whatever Sam did with the warning" {
  tab = resume(:first, "Ada Hugo")
  tab.set_storage_full(true)
  press(tab, "Veto")
  if tab.is_visible("Dismiss") { press(tab, "Dismiss") }
  for button in ["End turn", "I’m Jo", "Veto"] { press(tab, button) }
  expect tab.screen().contains("be saved on this device")
}

test "on every screen, there's a warning exactly when the latest change isn't stored" {
  set_time_limit(120s)
  buttons = [
    "Love", "Undo", "End turn", "I’m Jo", "Veto", "End turn", "We’re both here",
    "Girls’ knockout", "Keep Ada", "Play round 2",
  ]

  tab = resume(:first, "Iris", sam: ballot_of(love: "Ada Wren"), jo: ballot_of(love: "Ada Wren"))
  fills_at = each(0..buttons.size)
  var is_behind = false
  for at, button in buttons {
    tab.set_storage_full(fills_at <= at < fills_at + 3)
    before = saved_in(tab)
    press(tab, button)
    if button != "We’re both here" { is_behind = saved_in(tab) == before }

    if tab.is_visible("Dismiss") { press(tab, "Dismiss") }
    expect tab.screen().contains("be saved on this device") == is_behind
  }

  tab.reload()
  expect tab.is_visible("Round 2") == not is_behind
}

test "a tab that can't save plays on, and doesn't erase what another has saved since" {
  tab = resume(:first, "Ada Hugo Iris")
  newer = saved_in(tab).replace("Okafor", "Reed")
  tab.set_storage_full(true)
  press(tab, "Love")
  tab.set_storage_full(false)
  store(tab, newer)
  press(tab, "Love")
  expect tab.is_visible("2 of 3 done") and tab.has_text(role(:alert), "can’t be saved")
  expect saved_in(tab) == newer
}
