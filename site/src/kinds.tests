import test_tabs { css, wait }
import ./playing {
  both_love, listed, open_reveal, play_out, play_round, press, reload_reveal, set_kind,
}
import ./rules/samples { ballot_of }

with test_tabs

test "a name begins with the starter list's kind or as either, and a change outlasts a reload" {
  tab = open_reveal(
    ballot_of(love: "Kathryn Otto Wren Marigold"),
    ballot_of(love: "Catherine Otto Wren Marygold"),
  )

  wait(5s)
  expect tab.texts(css(".kind")) == ["For a girl", "For a boy", "For either", "For either"]
  set_kind(tab, "Kathryn", "For either")
  set_kind(tab, "Marigold", "For a girl")
  reload_reveal(tab)
  expect tab.texts(css(".kind")) == ["For either", "For a boy", "For either", "For a girl"]
}

test "an earlier name's kind can be changed by keyboard, and the focus follows it to its group" {
  tab = both_love("Ada Otto Marigold")
  press(tab, "Play round 2")
  play_round(tab)
  tab.focus("Marigold: For either")
  for key in ["enter", "up", "up"] { tab.press(key) }
  expect tab.texts(css("h3")) == ["Girls", "Boys", "Either"]
  tab.press("enter")
  expect listed(tab) == "Girls Ada Marigold Boys Otto"
  expect tab.is_focused("Marigold: For a girl")
}

test "a long reveal fits a small phone, and the screens on either side of it open at their tops" {
  set_time_limit(120s)
  longest = "W" + "w".repeat(23)
  tab = both_love("{longest} Ada Eve Ida Ivy Kai Leo Max Mia Uma Wren Zoe")
  tab.resize(340, each(640, 800))
  press(tab, "Girls’ knockout")
  expect tab.bounding_box(css(".contest")).y >= 0
  play_out(tab, longest)
  press(tab, "Back to the list")
  expect tab.bounding_box(css(".winners")).y >= 0 and not tab.overflows_horizontally(css("main"))
  press(tab, "Play round 2")
  play_round(tab)
  expect not tab.overflows_horizontally(css("main"))
}
