// Whether a shared name is for a girl, a boy or either, and changing that at the reveal.
import test_tabs { css, wait }
import ./playing { both_love, listed, open_reveal, play_round, press, reload_reveal, set_kind }
import ./rules/samples { ballot_of }

with test_tabs

test "a name begins with the starter list's kind or as either, and a change outlasts a reload" {
  tab = open_reveal(
    ballot_of(love: "Kathryn Otto Wren Marigold"),
    ballot_of(love: "Catherine Otto Wren Marygold"),
  )

  wait(5s)
  expect tab.texts(css(".kind")) == ["For a girl", "For a boy", "For either", "For either"]
  set_kind(tab, "Kathryn", "For either")
  set_kind(tab, "Marigold", "For a girl")
  reload_reveal(tab)
  expect tab.texts(css(".kind")) == ["For either", "For a boy", "For either", "For a girl"]
}

test "an earlier name's kind can be changed by keyboard, and the focus follows it to its group" {
  tab = both_love("Ada Otto Marigold")
  press(tab, "Play round 2")
  play_round(tab)
  tab.focus("Marigold: For either")
  for key in ["enter", "up", "up"] { tab.press(key) }
  expect tab.texts(css("h3")) == ["Girls", "Boys", "Either"]
  tab.press("enter")
  expect listed(tab) == "Girls Ada Marigold Boys Otto"
  expect tab.is_focused("Marigold: For a girl")
}
